// Points out the cells that may be mistyped, since no sample shows a passage that someone misses.
import ../attention
import ../desk
import ../rules/cells { has_ink }
import ../rules/oddities { OddColumn }

const max_listed = 10

pub view OddValues() {
  live found = oddities.find(desk.mailing)

  if not @found.is_empty() {
    <section class="card odd-values">
      <h2>
        "Odd values "
        <small>"Few members have these, and no rule names them. Is one mistyped?"</small>
      </h2>
      for odd in @found { <ColumnList odd={odd}/> }
    </section>
  }
}

view ColumnList(odd: OddColumn) {
  <div>
    <h3>"{desk.mailing.columns.get(odd.column) else ""}"</h3>
    <ul>
      for oddity in odd.oddities[..min(odd.oddities.size, max_listed)] {
        member = desk.mailing.members.get(oddity.first) else continue
        <li>
          <button class="link" on.click={attention.read_letter(member.id)}>
            if member.cells.get(odd.column) is some(cell) and has_ink(cell) {
              <bdi>{cell}</bdi>
            } else {
              <i>"(empty)"</i>
            }
          </button>
          " "<span class="muted">{oddity.count.with_noun("member", "members")}</span>
        </li>
      }
      if odd.oddities.size > max_listed {
        <li class="muted">"and {(odd.oddities.size - max_listed).with_commas()} more"</li>
      }
    </ul>
  </div>
}
