// Compares all that a session prints and saves with what the slow model says.
import server/scenarios { read_file, run_command }
import ../model { Call, Step }
import ../transcript { Request, Script }
import ./helpers { with_game }

fn expect_session(script: Script) {
  session = transcript.expected(script)
  with_game(session.first_file, () => {
    ran = run_command("game", input: session.input)
    expect ran.stdout.lines().map(line => line.words().list().join(" ")) == session.output
    expect ran.stderr == "" and ran.exit_code == session.exit_code
    expect read_file("game") == session.last_file
  })
}

test "a generated session prints and saves what the model does" (script: Script) with scenarios {
  set_time_limit(120s)
  expect_session(script)
}

// Generated games seldom have a shooter who is still in the game, or two remedies to one foul.
test "every way to put one foul's free throws right matches the model" with scenarios {
  set_time_limit(120s)
  shots: List<List<Step>> = [
    [],
    [:act(:free_throw(:cat, 0))],
    [:act(:free_throw(:ann, 0)), :cancelled_free_throw(:cat, 0)],
    [
      :cancelled_free_throw(:dee, 0),
      :act(:free_throw(:cat, 0)),
      :act(:free_throw(:cat, 0)),
      :act(:free_throw(:dee, 0)),
    ],
  ]
  endings: List<List<Step>> = [[], [:buzzer, :foul(:dee), :foul(:dee)], [:next_period]]
  shoot = Request.remedy(:shoot(each(:bea, :dee), each(:same_time, :later, :too_early)))
  requests = [shoot, :remedy(:cancel), shoot, :remedy(:reinstate), :amend(:void), :remedy(:cancel)]
  expect_session(Script {
    steps: [Step.act(:foul(Call { player: :ann, sort: :flagrant, is_void: false }))]
      + each(shots)
      + each(endings),
    requests: requests.map(request => (0, request, :yes)),
  })
}

// Generated games seldom have a foul whose time says when a period started, or how far it has got.
test "every way to delete a foul near a buzzer matches the model" with scenarios {
  set_time_limit(120s)
  waits: List<List<Step>> = [[], [:tick], [:tick, :tick]]
  first_period: List<Step> = [
    :foul(:ann),
    :act(:free_throw(:cat, 0)),
    :buzzer,
    :foul(:ann),
    :foul(:ann),
  ]
  steps = first_period
    + [:next_period, :foul(:cat)]
    + each(waits)
    + [:act(:sub(:bea)), :act(:play(:ann))]
    + each(waits)
    + [:foul(:dee)]
  shoot = Request.remedy(:shoot(:dee, :same_time))
  expect_session(Script {
    steps,
    requests: [(u8(each(0..5)), :delete, :yes), (1, shoot, :yes), (2, :delete, :yes)],
  })
}
