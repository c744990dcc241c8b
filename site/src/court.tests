// What the page tests share. They play the House of Swanfell, whose answer was worked out by hand
// from its chronicle and its gossip.
//
//             Wystan
//       ┌───────┼───────┐
//      Joan  Leofric   Fulk
//            ┌──┴──┐
//          Hilda  Ivo
//                  │
//                Cecily

pub const swanfell = "/?level=squire&dynasty=1"
