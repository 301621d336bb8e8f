// Carries the proof about routes from moves to the words of a message. Nothing calls this code.
import ./grid { Move, Pose }
import ./phrases
import ./protocol { parse_move }
import ./routes { is_correct }
import ./translation { Translation }
import ./trial { Role, Trial }
import ./view { View }
import ./vocabulary

// **Correct directions.** With full translation, what a partner hears is the message with each
// phrase in its place. The steps that they name make a route. From anywhere in the town, the one
// that's heard is correct on the partner's map exactly when the written one is on the writer's.
pub fn heard_route_is_correct(
  edit trial: Trial,
  writer: Role,
  message: Str,
  from: Pose,
) -> ProofOnly<Bool> {
  proved require trial.is_running() and trial.condition is :rotated_full | :mirrored_full
  claim result

  spec streets = trial.town.streets
  spec writers = trial.view_of(writer)
  spec readers = trial.view_of(writer.partner())
  translator = trial.translation_from(writer)
  written = phrases.cut(message)
  heard = written.map(phrase => translator.phrase(phrase))
  spec written_route = written.flat_map(phrase => moves_in(phrase))
  spec heard_route = heard.flat_map(phrase => moves_in(phrase))

  prove every i in 0..written.size {
    moves_in(heard[i]) == moves_in(written[i]).map(move => translator.view.move(move))
  } by {
    keeps_moves(translator, written[i])
  }

  proof keeps_order(translator.view, written, heard)
  proof routes.survives_twist(streets, writers, translator.view, writers.pose(from), written_route)

  prove readers == writers.then(translator.view)
  prove is_correct(streets, writers, writers.pose(from), written_route)
    == is_correct(streets, readers, readers.pose(from), heard_route)

  text = trial.say(writer, message)
  proof_only(
    message.bytes == written.flat_map(phrase => phrase.bytes)
      and text.bytes == heard.flat_map(phrase => phrase.bytes)
      and is_correct(streets, writers, writers.pose(from), written_route)
        == is_correct(streets, readers, readers.pose(from), heard_route)
  )
}

// A phrase is a step if GO accepts it, and one like "east-north" is two.
spec fn moves_in(phrase: Str) -> [Move] {
  if parse_move(phrase) is some(move) { return [move] }
  some(:steps(first, second, _)) = vocabulary.parse(phrase) else return []
  [:toward(first), :toward(second)]
}

proof fn keeps_moves(translator: Translation, written: Str) {
  require translator.left_alone.is_empty()
  claim if translator.phrase(written) returns heard {
    moves_in(heard) == moves_in(written).map(move => translator.view.move(move))
  }
}

proof fn keeps_order(view: View, written: [Str], heard: [Text]) {
  require heard.size == written.size
  require every i in 0..written.size {
    moves_in(heard[i]) == moves_in(written[i]).map(move => view.move(move))
  }

  claim heard.flat_map(phrase => moves_in(phrase))
    == written.flat_map(phrase => moves_in(phrase)).map(move => view.move(move))

  if written.size > 0 {
    keeps_order(view, written[..written.size - 1], heard[..heard.size - 1])
  }
}
