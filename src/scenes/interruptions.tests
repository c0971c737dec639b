// Each change gets one whole proof, in spite of kills, failures and other runs.
import io
import server/scenarios { CommandResult, HostProcess, read_file, run_command, start_command, wait }
import ../fixtures { sample_font }
import ./machine {
  latin_sheets, once, proof_has, save, save_file, sheet, unchanged, watch, widened, with_baseline,
  with_watcher,
}

test "a second run can't use the same folder of proofs" with scenarios {
  with_watcher(_ => {
    result = run_command(once)
    expect result.exit_code == 2 and result.stderr.contains("another letterproof")
  })
}

test "two runs at once make one proof of an edit" with scenarios {
  with_baseline(() => {
    save(widened(["x"]))
    scenarios.check_concurrent(once, once, busy: ["another letterproof"])
  })
}

test "whatever fails in a run, the edit ends up in exactly one whole proof" with scenarios {
  with_baseline(() => {
    save(widened(["x"]))
    simulate(() => { _ = run_command(once) })

    expect run_command(once).exit_code == 0
    expect proof_has("0001/latin.txt", "x: width changed")
    expect proof_has("0001/latin.html", "x: width changed")
    expect read_file("proofs/0002/latin.txt") is none
    expect run_command(once) == unchanged
  })
}

test "a proof that's finished after a kill is announced, once" with scenarios {
  with_baseline(() => {
    save(widened(["x"]))
    expect run_command(once).exit_code == 0

    // This is what's left by a kill after the baseline is saved.
    scenarios.main_host().run_function(() => io.rename("proofs/0001", "proofs/.draft-1"))

    expect run_command(once) == CommandResult {
      stdout: "finished proofs/0001, which an earlier run left\n{unchanged.stdout}",
    }

    expect proof_has("0001/latin.txt", "x: width changed")
    expect run_command(once) == unchanged
  })
}

test "wherever a run is cut short, the run that gives the proof its name says so first"
    with scenarios {
  steps = each(0..30)
  has_later_edit = each(false, true)
  with_baseline(() => {
    save(widened(["x"]))
    scenarios.main_host().edit_disk((edit disk) => disk.failing_changes = [steps])
    _ = run_command(once)
    scenarios.main_host().edit_disk((edit disk) => disk.failing_changes = [])
    was_named = read_file("proofs/0001/latin.txt") is not none

    if has_later_edit { save(widened(["x", "a"])) }
    printed = run_command(once).stdout
    expect proof_has("0001/latin.txt", "x: width changed")
    expect printed.lines()[0].contains("proofs/0001") != was_named
    expect printed.contains("latin.html") or not has_later_edit
    expect run_command(once) == unchanged
  })
}

type Letter = a | f | x
type Event = widen(Letter) | rewrite | kill | start | pause(ms: Pause)
type Pause = Int where 0 <= it <= 500  // A proof is begun 300 ms after a save.

test "however saves and kills fall, each change is in a proof, and no proof changes" (
  events: List<Event>,
) with scenarios {
  with_baseline(() => {
    var edited = sample_font(), watching: HostProcess? = start_command(watch)
    var owed = Map<Letter, Size>()  // how many proofs there were at each letter's latest edit
    var seen = List<Text>()
    for event in events.first_items(10) {
      match event {
        :widen(letter) => {
          edited.glyphs[letter.name].width += 1000
          save_file(edited, "glyphs/{letter.name}.glif")
          owed[letter] = latin_sheets().size
        }
        :rewrite => save(edited)
        :kill => if watching.take() is some(running) { kill(running) }
        :start => if watching is none { watching = start_command(watch) }
        :pause(ms) => wait(Duration.from_ms(ms))
      }

      expect latin_sheets().starts_with(seen)
      seen = latin_sheets()
    }

    if watching is some(running) { kill(running) }
    expect run_command(once).exit_code == 0
    sheets = latin_sheets()
    expect sheets.starts_with(seen)
    for letter in Letter.all {
      reason = "  {letter.name}: width changed"
      expect sheets.count(sheet => sheet.contains(reason))
        <= events.count(event => event == :widen(letter))
      if owed.get(letter) is some(earlier) {
        expect sheets[earlier..].any(sheet => sheet.contains(reason))
      }
    }
  })
}

fn kill(running: HostProcess) {
  running.signal(:kill)
  expect running.wait_for_exit(1s) is not none
}
