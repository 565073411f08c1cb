import system { FakeDisk }

with Fs, Disk, FileInfo, FileControl = FakeDisk.new()

test "a power cut leaves the old steps or the new ones, and the new ones once they're saved" {
  save_steps("steps.txt", "Shut V1", none)
  Disk.power_loss_after = each(0..10)
  is_saved = {
    save_steps("steps.txt", "Shut V2\nCut P3", "Shut V1")
    true
  } catch io.Error(_) {
    false
  }

  Disk.restart(each(0..10))
  steps = load_steps("steps.txt")
  expect steps == "Shut V2\nCut P3" or (steps == "Shut V1" and not is_saved)
}

test "any text is loaded as it was saved, and can be saved over" (typed: Text) {
  text = "# {typed.replace("\r", "")}"
  save_steps("steps.txt", text, "")
  expect load_steps("steps.txt") == text
  expect save_steps("steps.txt", "Wait", "{text}.") fails ChangedElsewhere {}
  save_steps("steps.txt", "Wait", text)
  expect load_steps("steps.txt") == "Wait"
}
