// Helpers for the tests that walk.
import ./grid { Heading, Square }
import ./trial { Trial }

// The heading, on the walker's map, of a step along a shortest route.
pub fn best_heading(trial: Trial) -> Heading {
  heading = Heading.all.first_where(heading => {
    trial.walker.square.neighbor(heading) is some(next)
      and trial.town.streets.distance(next) == trial.score.distance - 1
  }) else panic("every street leads to the destination")

  trial.view_of(:walker).heading(heading)
}

// A building that's next to the walker, on their own map. Only a crossing can have none.
pub fn neighboring_building(trial: Trial) -> Square? {
  building = try Heading.all
    .filter_map(heading => trial.walker.square.neighbor(heading))
    .first_where(square => not trial.town.streets.has(square))
  trial.view_of(:walker).square(building)
}
