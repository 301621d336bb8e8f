// A helper for the tests that walk.
import ./grid { Heading }
import ./trial { Trial }

// The heading, on the walker's map, of a step along a shortest route.
pub fn best_heading(trial: Trial) -> Heading {
  heading = Heading.all.first_where(heading => {
    trial.walker.square.neighbor(heading) is some(next)
      and trial.town.streets.distance(next) == trial.score.distance - 1
  }) else panic("every street leads to the destination")

  trial.view_of(:walker).heading(heading)
}
