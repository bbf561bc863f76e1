// The tests in commands/ run the real main on a simulated machine, whose clock starts just after
// 09:00.
import server/scenarios

// Plays the scene on a machine that has the file `map`, and day/day.json if a day is `saved`.
pub fn with_farm(map: Str, saved: Str? = none, settings: [Str] = [], scene: fn()) {
  var files: List<(Str, [u8])> = [("map", map.bytes)]
  if saved is some(text) { files.push(("day/day.json", text.bytes)) }
  scenarios.run(main, autostart: false, settings: settings, files: files, scene)
}
