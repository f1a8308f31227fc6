// These tests type commands about jobs that follow others, at a Stop with no server around it.
import ./display
import ./helpers { arrival, crew_after, send }
import ./stop { Stop }

fn chain_of_three() -> Stop {
  crew_after([
    "JOB a 1m 5s front either",
    "JOB b 1m 5s rear either after=a",
    "JOB c 1m 5s cabin either needs=b",
  ])
}

test "STATUS shows both lists last, and AMEND replaces both" {
  var stop = chain_of_three()
  for (lists, shown) in [
    ("after=B,a needs=a parts=lamp", " parts=lamp needs=a after=b,a"),
    ("after=a", " after=a"),
    ("", ""),
  ] {
    expect send(edit stop, "AMEND c 1m 5s cabin either {lists}") == "OK c is amended"
    expect display.status(stop, arrival).has("job  c  waiting  1m 5s cabin either{shown}")
  }
}

test "HELP explains both lists" {
  list = each("after=a,b: ", "needs=a,b: ")
  expect display.help().any(line => line.starts_with(list))
}

test "a list can't be empty, come twice, name a job that isn't listed or make a loop" {
  var stop = chain_of_three()
  for (line, refusal) in [
    ("JOB d 1m 5s under either after=a,x", "ERR missing: there's no job called x"),
    ("JOB d 1m 5s under either needs=d", "ERR missing: there's no job called d"),
    ("AMEND a 1m 5s front either after=c", "ERR loop: a would follow itself"),
    ("AMEND a 1m 5s front either needs=a", "ERR loop: a would follow itself"),
    ("JOB d 1m 5s under either after=", "ERR bad"),
    ("JOB d 1m 5s under either after=a after=b", "ERR bad"),
    ("JOB d 1m 5s under either needs=a needs=b", "ERR bad"),
    ("AMEND a 1m 5s front either needs=c after=x", "ERR missing"),
    ("AMEND a 1m 5s front either after=x skills=gears", "ERR unskilled"),
    ("JOB a 1m 5s front either after=x", "ERR exists"),
  ] {
    expect send(edit stop, line).starts_with(refusal)
  }
}
