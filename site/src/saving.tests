// Nothing that's typed is lost, whatever other tabs and the browser's storage do.
import test_tabs { wait }
import ./helpers { give_senses, note_in, open_candles, sense_in, senses_shown }

with test_tabs

test "a tab that was left in the middle of a row keeps another tab's note on it" {
  (first, second) = (open_candles(), open_candles())
  first.type(sense_in(1), "wax")
  wait(1s)
  second.type(note_in(1), "a signal")
  second.press("enter")
  first.close()
  expect (second.value(sense_in(1)), second.value(note_in(1))) == ("wax", "a signal")
}

test "a tab whose save failed keeps what another tab has saved since" {
  (first, second) = (open_candles(), open_candles())
  first.set_storage_full(true)
  give_senses(first, ["a"])
  first.set_storage_full(false)
  second.type(sense_in(3), "c")
  second.press("enter")
  first.type(sense_in(2), "b")
  first.press("enter")
  expect senses_shown(open_candles()) == ["a", "b", "c", "", ""]
}
