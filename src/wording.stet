// Carries the proof about routes from moves to the words of a message. Nothing calls this code.
import ./grid { Move, Pose }
import ./protocol { parse_move }
import ./routes { is_correct }
import ./translation { Translation }
import ./trial { Role, Trial }
import ./view { View }

// **Correct directions.** With full translation, what a partner hears is the message with each
// phrase in its place. The phrases that GO accepts make a route. From anywhere in the town, the one
// that's heard is correct on the partner's map exactly when the written one is on the writer's.
pub fn heard_route_is_correct(
  edit trial: Trial,
  writer: Role,
  message: Str,
  from: Pose,
) -> ProofOnly<Bool> {
  proved require trial.is_running() and trial.condition is :rotated_full | :mirrored_full
  claim result

  spec streets = trial.town.streets
  spec writers = trial.view_of(writer)
  spec readers = trial.view_of(writer.partner())
  translator = trial.translation_from(writer)
  written = translation.phrases(message)
  heard = written.map(phrase => translator.phrase(phrase))
  written_moves = written.map(phrase => parse_move(phrase))
  heard_moves = heard.map(phrase => parse_move(phrase))

  prove every i in 0..written.size {
    heard_moves[i] == written_moves[i].map(move => translator.view.move(move))
  } by {
    keeps_move(translator, written[i])
  }

  proof keeps_order(translator.view, written_moves, heard_moves)
  proof routes.survives_twist(
    streets,
    writers,
    translator.view,
    writers.pose(from),
    route_of(written_moves),
  )

  text = trial.say(writer, message)
  proof_only(
    message.bytes == written.flat_map(phrase => phrase.bytes)
      and text.bytes == heard.flat_map(phrase => phrase.bytes)
      and is_correct(streets, writers, writers.pose(from), route_of(written_moves))
        == is_correct(streets, readers, readers.pose(from), route_of(heard_moves))
  )
}

spec fn route_of(moves: [Move?]) -> [Move] { moves.filter_map(move => move) }

proof fn keeps_move(translator: Translation, written: Str) {
  require translator.left_alone.is_empty()
  claim if translator.phrase(written) returns heard {
    parse_move(heard) == parse_move(written).map(move => translator.view.move(move))
  }
}

proof fn keeps_order(view: View, written: [Move?], heard: [Move?]) {
  require heard.size == written.size
  require every i in 0..written.size { heard[i] == written[i].map(move => view.move(move)) }
  claim route_of(heard) == route_of(written).map(move => view.move(move))

  if written.size > 0 {
    keeps_order(view, written[..written.size - 1], heard[..heard.size - 1])
  }
}
