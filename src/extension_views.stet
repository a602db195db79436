// How an extension is shown to clients, both in its preview and once it's made.
import codec
import json { Json }
import sha256
import ./extending { Extension, Move }
import ./state { State }
import ./views { BookingView }

pub data MoveView {
  id: Text,
  name: Text,
  owner: Text,
  because_of: Text,
  start_delay_weeks: Int?,
  end_delay_weeks: Int?,
  from: BookingView,
  to: BookingView?,
}

pub MoveView is Json { writes_null = true }

pub data ExtensionView {
  is_possible: Bool,
  booking: BookingView,
  moves: List<MoveView>,
  delayed: Int,
  worst_delay_weeks: Int,
  digest: Text = "",  // a hash of the other fields
}

pub ExtensionView is Json

pub fn of_extension(state: State, extension: Extension) -> ExtensionView {
  moves = extension.moves.map(move => of_move(state, move))
  delays = moves.filter_map(move => move.end_delay_weeks).filter(delay => delay > 0)
  var view = ExtensionView {
    is_possible: extension.moves.all(move => move.to is not none),
    booking: views.of_booking(state, extension.extended.booking),
    moves,
    delayed: delays.size,
    worst_delay_weeks: delays.max() else 0,
  }

  view.digest = codec.hex(sha256.sha256(json.encode(view)))
  view
}

fn of_move(state: State, move: Move) -> MoveView {
  from = move.experiment.booking
  MoveView {
    id: move.id,
    name: move.experiment.name,
    owner: move.experiment.owner,
    because_of: move.because_of,
    start_delay_weeks: move.to.map(to => to.booking.start - from.start),
    end_delay_weeks: move.to.map(to => to.booking.end() - from.end()),
    from: views.of_booking(state, from),
    to: move.to.map(to => views.of_booking(state, to.booking)),
  }
}
