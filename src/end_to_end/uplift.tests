// The uplift line. warnings.tests has the warning about supports that only pull down in service.
import server/scenarios
import ../printed { read_tables }
import ./command { run, two_spans }

pub const uplift = "Uplift: these results apply only if these supports can pull down:"

test "supports that have to pull down are named right under the support forces" with scenarios {
  result = run("- --decimals 1", two_spans.replace("dead 0.5", "dead 0.1 live 1"))
  expect result.exit_code == 0 and result.stderr == ""
  expect result.stdout.contains("-1.0  light        1\n{uplift} 1,3\n\nBalance")
}

test "a service combination brings no uplift" with scenarios {
  expect run("-", "{two_spans}\ncombination Q live 1").stdout.contains(uplift)

  result = run("-", "{two_spans}\nservice Q live 1")
  expect result.exit_code == 0 and not result.stdout.contains(uplift)
}

// An overhang as long as the span behind it leaves the far support with nothing to carry.
fn seesaw_report(overhang: Str) -> Text {
  run(
    "-",
    """
      support pin
      span 4 EI 30000
      dead uniform 10
      support roller
      span {overhang} EI 30000
      dead uniform 10
      support free
      combination C dead 1
      """,
  ).stdout
}

test "a force of exactly zero isn't uplift, and one that only rounds to zero is" with scenarios {
  expect read_tables(seesaw_report("4"))[2].rows[0][5] == "0.000"
  expect not seesaw_report("4").contains("Uplift")

  barely = seesaw_report("4.000000000000000000000001")
  expect read_tables(barely)[2].rows[0][5] == "0.000"
  expect barely.contains("\n{uplift} 1\n")
}

test "uplift is listed as loaded spans are, and free supports count in the numbers" with scenarios {
  span = "span 4 EI 1000\ndead uniform -1\nsupport"
  beam = "support fixed\n{span} free\n{"{span} pin\n".repeat(3)}combination D dead 1"
  expect run("-", beam).stdout.contains("\n{uplift} 1,3-5\n\nSupport moments")
}
