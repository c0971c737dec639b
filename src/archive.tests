import system { FakeDisk }

with Fs, Disk, FileInfo, FileControl = FakeDisk.new()

fn open_out() -> Archive { open(place.unpinned("out")) }

fn version(number: Int) -> Font { Font { em: number } }

// Does what a run does: publishes a proof of this version unless the baseline already is it.
fn catch_up(number: Int) {
  var proofs = open_out()
  if proofs.last_font() == version(number) { return }
  _ = proofs.publish(version(number), proof_number => {
    [("a", "proof {proof_number} of {number}"), ("b", "its end")]
  })
}

fn proofs_on_disk() -> Text {
  names = io.list_names("out").filter(name => not name.starts_with("."))
  names
    .map(name => "{name}: {io.read_text("out/{name}/a")}, {io.read_text("out/{name}/b")}")
    .join("; ")
}

test "the baseline outlasts a run" {
  {
    var proofs = open_out()
    expect proofs.last_font() is none
    proofs.start_from(version(1))
  }

  expect open_out().last_font() == version(1)
}

test "a number is never used again, whatever was removed" {
  catch_up(10)
  io.remove("out/.baseline")
  catch_up(20)
  io.remove_tree("out/0002")
  catch_up(30)
  expect proofs_on_disk() == "0001: proof 1 of 10, its end; 0003: proof 3 of 30, its end"
}

test "a damaged baseline isn't taken for a fresh start" {
  Fs.files["out/.baseline"] = "junk".bytes
  expect open_out() fails error.Error { .. }
}

test "only one run at a time uses the folder" {
  _first = open_out()
  expect open_out() fails error.Error { .. }
}

test "a folder that was cleared out still has only one run writing in it" {
  var first = open_out()
  io.remove_tree("out")
  if each(true, false) {
    _second = open_out()
    expect first.publish(version(1), _ => []) fails error.Error { .. }
    expect io.list_names("out") == []
  } else {
    _ = first.publish(version(1), _ => [])
    expect open_out() fails error.Error { .. }
  }
}

test "nothing of an abandoned draft gets into the next proof" {
  catch_up(10)
  Fs.files["out/.draft-2/stale"] = []
  catch_up(20)
  expect io.list_names("out/0002") == ["a", "b"]
}

test "wherever the power fails, a change gets one whole proof" {
  catch_up(10)
  Disk.power_loss_after = each(0..40)
  catch_up(20) catch _ {}
  Disk.restart(each(0..10))

  first = "0001: proof 1 of 10, its end"
  both = "{first}; 0002: proof 2 of 20, its end"
  expect proofs_on_disk() == first or proofs_on_disk() == both
  catch_up(20)
  expect proofs_on_disk() == both
  expect not io.list_names("out").any(name => name.starts_with(draft_prefix))
}
