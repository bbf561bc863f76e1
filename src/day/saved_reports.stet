// How a report is saved, and how those that earlier versions saved are read.
part of day

// A denial's cases were first saved when only a pasture could be denied.
pub Denial is Json { place as "pasture", any_place as "any_pasture" }

pub Report is Json {
  version = 4

  // In version 3 every report came from a pasture.
  fn upgrade(take old: ReportV3) -> Report {
    Report {
      move: old.move,
      location: :pasture(old.sighting),
      is_stopped: old.is_stopped,
      denies: old.denies,
    }
  }
}

data ReportV3 { move: MoveId, sighting: Sighting, is_stopped: Bool, denies: Denial = :nothing }

pub ReportV3 is Json {
  version = 3

  // In version 2 any report that fit cleared up a doubt, and moves may have been sent since.
  fn upgrade(take old: ReportV2) -> ReportV3 {
    ReportV3 {
      move: old.move,
      sighting: old.sighting,
      is_stopped: old.is_stopped,
      denies: :any_place,
    }
  }
}

data ReportV2 { move: MoveId, sighting: Sighting, is_stopped: Bool }

pub ReportV2 is Json {
  version = 2

  // In version 1 any report on the route ended its move, and the route may have been given away.
  fn upgrade(take old: ReportV1) -> ReportV2 {
    ReportV2 { move: old.move, sighting: old.sighting, is_stopped: true }
  }
}

data ReportV1 { move: MoveId, sighting: Sighting }

pub ReportV1 is Json
