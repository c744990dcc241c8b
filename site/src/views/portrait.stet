// The royals' faces, and the crown.
import ../words/cast { Royal, Sex }

// A woman's style is her hair or her veil, and a man's is his hair and his beard.
table hair_behind(sex: Sex, style: Int) -> Str {
  :woman | 0 => "M-14-6C-15-25 15-25 14-6C15 4 18 10 16 17H-16C-18 10-15 4-14-6Z"
  :woman | 1 => "M-14-5C-15-25 15-25 14-5L16 20Q13 25 10 20L9 4H-9L-10 20Q-13 25-16 20Z"
  :woman | 2 => "M-16-6C-17-27 17-27 16-6L19 17Q0 22-19 17Z"
  :woman | _ => "M-13-9C-13-24 13-24 13-9A6.5 7 0 1 1 11 4H-11A6.5 7 0 1 1-13-9Z"
  :man   | 0 => "M-14-6C-15-25 15-25 14-6L15 7Q0 11-15 7Z"
  :man   | 2 => "M-11-12Q-16-6-12 2H12Q16-6 11-12Z"
  :man   | _ => "M-13-3C-17-25 17-25 13-3Z"
}

table hair_in_front(sex: Sex, style: Int) -> Str {
  :woman | 2 => "M-12.5-7C-13-23 13-23 12.5-7Q0-17-12.5-7Z"
  :woman | _ => "M-12.5-3C-14-24 14-24 12.5-3Q7-8 0-15Q-7-8-12.5-3Z"
  :man   | 0 => "M-12.5-5C-14-24 14-24 12.5-5L10-10H-10Z"
  :man   | 1 => "M-12-7C-13-24 13-24 12-7Q6-15-12-7ZM-11.5-2Q-9 4-5 2Q0 0 5 2Q9 4 11.5-2Q13 14 0 19Q-13 14-11.5-2Z"
  :man   | 2 => "M0 1.5Q-5 0-10 6Q-4 6.5 0 3.5Q4 6.5 10 6Q5 0 0 1.5Z"
  :man   | _ => "M-12-6C-14-25 14-25 12-6Q8-9 5-14Q-3-8-12-6ZM-4 7.5H4Q3 13 0 15Q-3 13-4 7.5Z"
}

// This goes inside an <svg>, and fills a circle of radius 30 round the origin.
pub view Face(royal: Royal) {
  look = royal.look

  <g
    class="face robe-{look.robe} skin-{look.skin} hair-{look.hair}"
    class.veiled={royal.sex is :woman and look.style == 2}
  >
    <circle class="ground" r="30"/>
    <path class="robe" d="M-21.2 21.2Q-17 13-6 12H6Q17 13 21.2 21.2A30 30 0 0 1-21.2 21.2Z"/>
    <path class="ermine" d="M-12 13L-5 11H5L12 13Q8 24 0 25Q-8 24-12 13Z"/>
    <path class="hair" d={hair_behind(royal.sex, look.style)}/>
    <path class="skin" d="M-4.5 6H4.5V13Q0 19-4.5 13Z"/>
    <ellipse class="skin" cy="-4" rx="11.5" ry="13.5"/>
    <path class="hair" d={hair_in_front(royal.sex, look.style)}/>
    <path class="eyes" d="M-4.5-4.5v1M4.5-4.5v1"/>
    <path class="mouth" d="M-2.5 4.8Q0 6.5 2.5 4.8"/>
    <circle class="frame" r="29.5"/>
  </g>
}

// A face to put beside text, which is 2rem across unless `--portrait-size` says otherwise.
pub view Portrait(royal: Royal) {
  <svg class="portrait" viewBox="-31 -31 62 62" aria-hidden="true"><Face royal={royal}/></svg>
}

// This goes inside an <svg>, and its rim rests on the origin.
pub view Crown() {
  <g class="crown">
    <path d="M-14 0L-18-19L-8-10L0-23L8-10L18-19L14 0Q0 3-14 0Z"/>
    <circle cx="-18" cy="-20" r="2.5"/>
    <circle cy="-24" r="2.8"/>
    <circle cx="18" cy="-20" r="2.5"/>
    <path class="jewel" d="M0-10L3-6L0-2L-3-6Z"/>
  </g>
}
