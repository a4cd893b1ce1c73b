import ./run { Approval, Signature }
import ./sentence { Draft }
import ./story { Edition, Story }

fn run_of(lines: Size) -> Run {
  var story = Story("Fire", List.filled(lines, Draft { text: "More." }))
  story.set_edition("web", Edition { word_limit: none })
  approval = Approval { title: "Fire", text: List.filled(lines, "More.").join(" ") }
  Run(story, "web", approval, Signature { by: "dee", at: Moment.epoch() })
}

test "a story's runs hold at most 5,000 lines, whatever other stories have run" {
  var archive = Archive()
  for lines in [1_000, 1_000, 1_000, 1_000, 999] { _ = archive.add_run("fire", run_of(lines)) }
  expect archive.add_run("fire", run_of(2)) fails :too_many_runs
  expect archive.add_run("fire", run_of(1)) == 6
  expect archive.add_run("fire", run_of(1)) fails :too_many_runs
  expect archive.add_run("fir", run_of(2)) == 1
}
