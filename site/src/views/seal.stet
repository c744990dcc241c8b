// Draws the mark on a remark, a reign or a place, and has the words for it.
import icons { Icon }
import ../rules/marks/remark_mark { RemarkMark }
import ../rules/marks/standing { Standing }

pub table caption(standing: Standing) -> Str {
  :untested  => "Your tree doesn’t say yet"
  :agrees    => "Your tree agrees so far"
  :disagrees => "Your tree disagrees"
}

pub fn remark_caption(mark: RemarkMark) -> Str {
  match mark {
    :by_tree(standing) => caption(standing)
    :against_line => "Your line disagrees"
  }
}

// A screen reader and the tooltip both give the label. It's left out where the words are beside it.
pub view Seal(standing: Standing, label: Str? = none, has_tooltip: Bool = true) {
  <span
    class="seal"
    data-standing={standing.name}
    role={if label is none { none } else { "img" }}
    aria-label={label}
    data-tip={if has_tooltip { label } else { none }}
  >
    if standing is :agrees { <Icon name={icons.check}/> }
    if standing is :disagrees { <Icon name={icons.x}/> }
  </span>
}
