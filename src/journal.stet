// Keeps the day in a folder, so that a restart forgets no reserved route and no count.
import io
import json { Json }
import ./day { Day, Event }
import ./farm { Farm }
import ./map_file
import ./wall_clock { WallClock }

// The day is rebuilt by replaying its events, so even an edited file can't break one of its rules.
data Saved { map: Text, midnight: Moment, events: List<Event> }

Saved is Json { is_saved = true }

pub table JournalError | message: Str {
  in_use               | "another herds command is using that folder"
  not_begun            | "no move has been sent from that folder"
  damaged              | "day.json is damaged"
  other_map            | "the day in that folder was begun with a different map"
}

pub type Journal { pub readonly clock: WallClock, folder: Path, map: Text, events_saved: Size }

// Whoever changes the day holds this lock, since two runs would each hand out the same lanes.
pub fn lock(folder: Path) -> io.Lock {
  io.lock("{folder}/", 0s) catch io.Error { reason: :busy, .. } { fail JournalError.in_use }
}

pub fn load(folder: Path) -> (Journal, Day) {
  bytes = io.read("{folder}/day.json") catch io.Error { reason: :missing, .. } {
    fail JournalError.not_begun
  }

  saved = json.decode_strict<Saved>(bytes) catch _ { fail JournalError.damaged }
  day = replay(saved) catch _ { fail JournalError.damaged }
  clock = WallClock { midnight: saved.midnight }
  (Journal { clock, folder, map: saved.map, events_saved: saved.events.size }, day)
}

fn replay(saved: Saved) -> Day {
  claim if succeeds { result.history == saved.events }

  var day = Day.new(map_file.parse(saved.map))
  for event in saved.events {
    match event {
      :sent(sent) => _ = day.send(sent.order, sent.minute)
      :heard(report) => {
        is_known = report.move < day.moves.size and report.location.is_on(day.farm)
        if not is_known { fail JournalError.damaged }
        _ = day.hear(report)
      }
      :closed(passage) => {
        if not day.farm.has_passage(passage) or not day.close(passage) { fail JournalError.damaged }
      }
      :opened(opened) => {
        if not day.open(opened.passage, opened.number) { fail JournalError.damaged }
      }
    }
  }

  day
}

// Goes on with the folder's day, or begins one today. `farm` is what `map` says.
pub fn load_or_begin(folder: Path, map: Str, farm: Farm) -> (Journal, Day) {
  var (journal, day) = load(folder) catch JournalError.not_begun { return begin(folder, map, farm) }
  if day.farm != farm { fail JournalError.other_map }

  // Closures alone don't fix the date, so those from the evening before still hold in the morning.
  if day.moves.is_empty() { journal.clock = WallClock.today() }
  (journal, day)
}

fn begin(folder: Path, map: Str, farm: Farm) -> (Journal, Day) {
  journal = Journal { clock: WallClock.today(), folder, map, events_saved: 0 }
  day = Day.new(farm)

  // The map's closures may keep every move waiting, and `report` and `confirm` have to find them.
  if not farm.closed.is_empty() { journal.write(day) }
  (journal, day)
}

// When this returns, all that has happened in the day would survive a power cut.
pub fn Journal.save(edit self, day: Day) {
  claim if succeeds and day.history.size != old @events_saved {
    any io.save(_, bytes, _) returned _ {
      json.spells(bytes, Saved { map: @map, midnight: @clock.midnight, events: day.history })
    }
  }

  claim @events_saved == if succeeds { day.history.size } else { old @events_saved }

  if day.history.size == @events_saved { return }
  @write(day)
  @events_saved = day.history.size
}

fn Journal.write(self, day: Day) {
  saved = Saved { map: @map, midnight: @clock.midnight, events: day.history }
  io.save("{@folder}/day.json", json.encode(saved))
}
