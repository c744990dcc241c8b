// The rules, with a sample family that shows the order of succession and the words for relatives.
import widgets/dialog
import widgets/shortcuts
import ../keys
import ../layout { Layout }
import ../rules/marks/standing { Standing }
import ../rules/sheet { Sheet }
import ../words/cast { Cast }
import ../words/kin { relation_on }
import ./figure { Descent, Figure, Placed }
import ./seal { Seal, caption, remark_caption }

pub view Help(on.close) {
  <dialog.Dialog class="help" aria-labelledby="help-title" on.close={on.close()}>
    <h2 id="help-title" tabindex="-1" autofocus>"How to play"</h2>
    <div class="halves">
      <div>
        <p>
          "The royal family tree has been lost. Rebuild it from who reigned, who died and what the servants say. Exactly one tree fits, and the faces are no clue."
        </p>
        <h3>"The law"</h3>
        <ul>
          <li>"Everyone but the founder has one royal parent."</li>
          <li>
            "The crown passes to the eldest child’s whole line before any younger sibling’s. Daughters and sons count alike."
          </li>
          <li>
            "The dead are skipped, but their children keep their claim. Anyone who hasn’t died yet counts as living."
          </li>
          <li>
            "An only child counts as a firstborn, and someone who never had a grandchild may have had no children."
          </li>
        </ul>
        <h3>"Your part"</h3>
        <p>
          "Tick each royal’s parent in the grid, drag siblings into order of birth, and proclaim your tree. To rule a square out, right-click it or press X."
        </p>
        <p>
          "Your own tick makes the child the youngest. When a hint’s “Do it for me” ticks a parent, it also puts that parent’s children so far in their true order."
        </p>
        <h3>"The line of succession"</h3>
        <p>"Watch the uncrowned. They stood behind every monarch who reigned while they lived."</p>
        <p>
          "Note where they stand in the line, which is for the living and the dead alike. Drag one into it, or tap their handle and then a place, or press Space on the handle, ← or →, and Space again. To take them out, move them past “Waiting”. The line never changes your tree, and proclaiming ignores it."
        </p>
        <p>
          "The grid shades a square blue if its parent stands behind its child in your line. You can still tick or cross there."
        </p>
        <shortcuts.Sheet commands={keys.commands}/>
      </div>
      <div>
        <figure>
          <SampleFamily/>
          <figcaption>
            "Elder siblings are on the left, and the numbers are the order of succession."
          </figcaption>
        </figure>
        <h3>"The marks on the gossip and the reigns"</h3>
        <ul class="legend">
          for standing in Standing.all {
            <li><Seal standing={standing}/>{caption(standing)}</li>
          }
          <li><Seal standing={:disagrees}/>{remark_caption(:against_line)}</li>
        </ul>
        <p>
          "Your line can turn a remark red, but never green. While some royal still needs a parent, a remark is red if it says who stands ahead, and you have both people in the line the wrong way round. A mother or father is ahead of their daughter or son, with any “grand” or “great” added. Someone who “was descended from” another is behind them. An elder sister or brother is ahead of the younger. The line says nothing about any other remark."
        </p>
        <p>
          "Once everyone has a parent, each remark is green if it’s true of your tree, and red if it isn’t, whatever your line has."
        </p>
        <p>
          "A monarch’s rivals are everyone else alive when they were crowned. A reign is red if your tree puts any rival ahead of the monarch, and green if it puts the monarch ahead of them all."
        </p>
        <p>
          "An uncrowned royal’s place is red if they stand ahead of a monarch whose rival they were, or if your tree has them and anyone in the line the other way round. A place with no mark may still be wrong."
        </p>
        <p>
          "Red always means a mistake. Choose a red remark’s mark, or a red reign or place, to see why, which isn’t a try or a hint."
        </p>
      </div>
    </div>
    <footer><button class="primary" on.click={on.close()}>"To the archives"</button></footer>
  </dialog.Dialog>
}

// The sample's people are numbered in order of succession. This has the parent of each after the
// founder.
const sample_parents = [0, 1, 2, 2, 4, 1, 6, 0, 8, 9]
const you = 3

fn sample_sheet() -> Sheet {
  var sheet = Sheet(sample_parents.size + 1)
  for at, parent in sample_parents { _ = sheet.link(at + 1, parent) }
  sheet
}

view SampleFamily() {
  (sheet, cast) = (sample_sheet(), Cast(:chancellor, 0))
  picture = Layout(sheet, sheet.people())
  spots = picture.spots
  labels =
    picture.labels(sheet, sheet.people().map(person => relation_on(sheet, cast, person, you)))

  <svg
    viewBox="0 0 {layout.width} {layout.height}"
    role="img"
    aria-label="A sample family. A great-aunt is a grandparent’s sister. First cousins share a grandparent, and second cousins a great-grandparent."
  >
    for at, parent in sample_parents key at {
      <Descent parent={spots[parent]} child={spots[at + 1]} parents_label={labels[parent]}/>
    }
    for person in sheet.people() {
      <Placed spot={spots[person]}>
        <Figure
          royal={cast.royals[person]}
          name={if person == you { "You" } else { "" }}
          number={person + 1}
          label={labels[person]}
          halo={if person == you { :chosen } else { :bare }}
        />
      </Placed>
    }
  </svg>
}
