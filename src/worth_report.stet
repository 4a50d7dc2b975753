// Lays out what `worth` found: how far each policy is from the ideal run, and what each of its
// picks saves.
import unicode { format_table }
import ./isa { Instruction }
import ./report { cite, how_it_ended }
import ./worth { Ranking, Worth }

pub fn worth_report(code: [Instruction], worth: Worth) -> Text {
  require worth.rankings.size > 0
  proved require every ranking in worth.rankings { ranking.is_about(code.size) }
  claim never panics

  var text = "{how_it_ended(worth.rankings[0].run)}\n"
  text.add("With every load ideal, it takes {worth.ideal_cycles.with_commas()} cycles.\n")
  for ranking in worth.rankings { text.add("\n{savings(code, ranking, worth.ideal_cycles)}") }
  text
}

// A load that reads sooner can delay other work, so any of these differences may be negative.
fn savings(code: [Instruction], ranking: Ranking, ideal_cycles: Size) -> Text {
  var cycles = ranking.run.cycles
  lost = cycles - ideal_cycles
  title = "{ranking.run.policy.label}: {cycles.with_commas()} cycles, {lost.with_commas()} lost\n"
  if ranking.picks.is_empty() { return title }

  var rows: List<List<Text>> = [["saves", "still lost", "load"]]
  for pick in ranking.picks {
    rows.push([
      (cycles - pick.cycles).with_commas(),
      (pick.cycles - ideal_cycles).with_commas(),
      cite(code, pick.load),
    ])
    cycles = pick.cycles
  }

  title + format_table(rows, [:right, :right])
}
