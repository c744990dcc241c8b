// The mark beside a remark, which says whether the player's sheet agrees with it so far.
import icons { Icon }
import ../rules/marks/remark_mark { RemarkMark }
import ../rules/marks/standing { Standing }

pub table caption(standing: Standing) -> Str {
  :untested  => "Your tree doesn’t say yet"
  :agrees    => "Your tree agrees so far"
  :disagrees => "Your tree disagrees"
}

pub fn remark_caption(mark: RemarkMark) -> Str {
  match mark {
    :by_tree(standing) => caption(standing)
    :against_line => "Your line disagrees"
  }
}

pub view Seal(standing: Standing, ...span) {
  <span class="seal" data-standing={standing.name} ...>
    if standing is :agrees { <Icon name={icons.check}/> }
    if standing is :disagrees { <Icon name={icons.x}/> }
  </span>
}
