// A game that's played by hand. It takes lines and returns text, and leaves the terminal to main.
// It decides what each line does and what's said next, but moves.stet makes the moves, and
// wording.stet says where the words are.
import ./adversary_game { AdversaryGame }
import ./adversary_wording
import ./any_game { AnyGame }
import ./manifest_wording
import ./moves { has_placed, is_legal }
import ./picture { Palette }
import ./request
import ./wording

pub type Session { game: AnyGame, palette: Palette, has_quit: Bool = false }

pub fn Session.new(take game: AnyGame, palette: Palette) -> Session { Session { game, palette } }

pub fn Session.is_over(self) -> Bool { @has_quit or @game.score() is not none }

pub fn Session.welcome(self) -> Text { wording.welcome(@tell(:heading)) + @status() }

pub fn Session.respond(edit self, line: Str) -> Text uses nothing {
  require not @is_over()
  claim terminates

  // Only a move or paint changes the game.
  claim request.parse(line) is some(:put(_) | :fit(_) | :fit_all | :paint(_, _, _))
    or identical(@game, old @game)
  claim if request.parse(line) is some(:paint(_, _, _)) { @game.differs_only_in_paint(old @game) }

  // The player is never left waiting for a shipment.
  claim if old @game.phase() is not :round_over { @game.phase() is not :round_over }

  wanted = request.parse(line) else return wording.not_understood
  match wanted {
    :put(addresses) => @put(addresses)
    :fit(count) => @fit(count)
    :fit_all => @fit(@game.waiting())
    :scout => @scout()
    :peek => @peek()
    :paint(first, last, byte) => @paint(first, last, byte)
    :look => @status()
    :help => @tell(:help)
    :quit => {
      @has_quit = true
      wording.farewell
    }
  }
}

fn Session.put(edit self, addresses: [Int]) -> Text {
  claim if not is_legal(old @game, addresses) { identical(self, old self) }
  claim before Session.move_on(session) { has_placed(session.game, old @game, addresses) }
  claim if is_legal(old @game, addresses) { Session.move_on called }

  moves.place_all(edit @game, addresses) catch reason {
    return wording.why_not_placed(@game, reason)
  }

  @move_on()
}

fn Session.fit(edit self, count: Int) -> Text {
  proved require count >= 0
  claim if count > old @game.waiting() { identical(self, old self) } else { Session.move_on called }
  claim before AnyGame.place(game, at) { game.floor().is_lowest_gap(at, game.waiting_size(0)) }
  claim before Session.move_on(session) {
    session.game.waiting() == old @game.waiting() - count or session.game.phase() is :jammed
  }

  claim before Session.move_on(session) {
    session.game.floor().keeps_free_bytes((old @game).floor())
  }

  addresses = moves.fit(edit @game, count) catch reason {
    return wording.why_not_placed(@game, reason)
  }

  wording.fitted(addresses) + @move_on()
}

fn Session.paint(edit self, first: Int, last: Int, byte: u8) -> Text {
  claim @game.differs_only_in_paint(old @game)
  claim if (old @game).floor().can_paint(first, last) {
    @game.floor().is_after_painting((old @game).floor(), first, last, byte)
  } else {
    identical(self, old self)
  }

  @game.paint(first, last, byte) catch reason { return wording.why_not_painted(@game, reason) }
  @peek()
}

// Makes any shipments that are due, and shows where that leaves the player.
fn Session.move_on(edit self) -> Text {
  claim @game.phase() is not :round_over
    and AnyGame.place never called
    and AdversaryGame.place never called
  claim if old @game.phase() is not :round_over { identical(self, old self) }
  claim @game.floor().arrivals == old @game.floor().arrivals
  claim @game.has_same_rules(old @game) and @game.round() >= old @game.round()
  claim @game.floor().bytes == old @game.floor().bytes
    and @game.floor().needed == old @game.floor().needed

  var text = ""
  while @game.phase() is :round_over {
    decreases @game.rounds_left()

    text.add(@shipment())
    @game.end_round()
  }

  text + match @game.phase() {
    :placing(_) | :round_over => @status()
    :jammed => @status() + @ending()
    :finished => @ending()
  }
}

fn Session.status(self) -> Text { @tell(:progress) + @tell(:plan) }

fn Session.scout(self) -> Text {
  if @game.is_last_round() { wording.nothing_to_scout } else { @tell(:scouting) }
}

fn Session.peek(self) -> Text {
  wording.peek(picture.draw(@game.floor(), :contents, @palette))
}

fn Session.shipment(self) -> Text {
  if @game.is_last_round() { wording.last_shipment(@tell(:plan)) } else { @tell(:shipment) }
}

fn Session.ending(self) -> Text {
  wording.outcome(@game, @tell(:yardstick)) + @tell(:afterword)
}

fn Session.tell(self, topic: wording.Topic) -> Text {
  match @game {
    :adversary(game) => adversary_wording.tell(game, topic, @palette)
    :manifest(game) => manifest_wording.tell(game, topic, @palette)
  }
}
