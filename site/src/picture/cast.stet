// Puts everyone and everything in its place, from the back of the scene to the front.
import ../minga/minga { Minga }
import ./sketch { Sketch }
import ./timber

pub fn before_house(minga: Minga) -> Sketch {
  var sketch = Sketch()
  timber.sledge(edit sketch, minga.house)
  for log in minga.logs {
    if log.place != :carried { timber.log(edit sketch, log, 0, 0) }
    if log.place == :under and minga.are_logs_lashed() { timber.lashing(edit sketch, log) }
  }

  sketch
}
