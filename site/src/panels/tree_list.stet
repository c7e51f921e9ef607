// Every tree, with the ground that drains to it and the water that it's left with.
import fields
import extra/data_table
import ../grove/harvest { Verdict }
import ../state/editor
import ../state/results
import ../words

pub data TreeRow { id: Int, ground: F64, held: Int, verdict: Verdict }
pub TreeRow is fields.Fields

pub view TreeList() {
  live rows = List.filled_by(results.grove.trees.size, i => {
    outcome = results.harvest.outcomes[i]
    ground = results.terrain.grid.square_metres(results.grove.trees[i].catchment.size)
    TreeRow { id: outcome.id, ground, held: outcome.share.held, verdict: outcome.verdict }
  })

  live columns = [
    data_table.column("id", "Tree", width: 68),
    data_table.column("ground", "Area", width: 78),
    data_table.column("held", "Holds", width: 84),
    data_table.column("verdict", "Result", width: 92),
  ]
  live table = data_table.table(@rows, row => "{row.id}", @columns, is_paged: false)

  <data_table.Table table={@table} label="Trees" cards={false} class="compact">
    view cell(row, field) {
      match field {
        "id" => <button
          class="link row-link"
          aria-label="Open tree {row.id}"
          on.click={editor.choose_tree(row.id)}
        >
          "{row.id}"
        </button>
        "ground" => "{words.area(row.ground)}"
        "held" => "{words.litres(row.held)}"
        else => <VerdictBadge verdict={row.verdict}/>
      }
    }
  </data_table.Table>
}

pub view VerdictBadge(verdict: Verdict) {
  <span class="verdict" data-verdict={verdict.name}>{words.verdict(verdict)}</span>
}

pub view Tally() {
  total = results.harvest.outcomes.size

  <hgroup class="tally">
    if total == 0 {
      <h2>"No trees yet"</h2>
    } else {
      <h2>"{results.harvest.count(:watered)} of {total.with_noun("tree", "trees")} watered"</h2>
    }
    for verdict in Verdict.all {
      count = results.harvest.count(verdict)
      if count > 0 and trouble(verdict) is some(text) {
        <p data-verdict={verdict.name}>"{count} {text}"</p>
      }
    }
  </hgroup>
}

table trouble(verdict: Verdict) -> Str? {
  :watered => none
  :starved => "starved by the trees above"
  :thirsty => "thirsty, with too little runoff"
  :shallow => "with too shallow a basin"
}
