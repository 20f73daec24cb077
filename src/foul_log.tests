import ./events { Player, Stamp }

fn at(line: Size) -> Stamp { Stamp { line, period: 1, clock: 0 } }

fn charge(name: Str) -> Charge {
  Charge { player: Player { name, side: :home }, kind: :personal }
}

fn free_throw(line: Size) -> FreeThrow {
  FreeThrow { at: at(line), shooter: Player { name: "Lee", side: :away }, is_made: true }
}

fn two_fouls() -> FoulLog {
  var log = FoulLog.new()
  expect log.add_foul(Foul { label: "F1", at: at(1), charge: charge("Diaz") })
  expect log.add_foul(Foul { label: "F2", at: at(2), charge: charge("Diaz") })
  log
}

test "a label names one foul, in upper or lower case" {
  var log = two_fouls()
  expect not log.add_foul(Foul { label: "f2", at: at(3), charge: charge("Diaz") })
  expect log.fouls().size == 2
  expect log.find("f2") is some(id) and log.foul(id).label == "F2"
  expect log.find("F3") is none
}

test "free throws stay with their foul, in order, when it's charged again or voided" {
  var log = two_fouls()
  first = log.find("F1") else panic("F1 was added")
  second = log.find("F2") else panic("F2 was added")
  log.add_free_throw(second, free_throw(3))
  log.add_free_throw(first, free_throw(4))
  log.add_free_throw(second, free_throw(5))

  log.set_charge(first, charge("Okafor"))
  log.set_charge(second, Charge { ..charge("Diaz"), is_void: true })
  expect log.free_throws_for(0) == [free_throw(4)]
  expect log.free_throws_for(1) == [free_throw(3), free_throw(5)]
}
