// A game that's played by hand. It takes lines and returns text, and leaves the terminal to main.
import ./adversary_game { AdversaryGame }
import ./any_game { AnyGame }
import ./moves { has_placed, is_legal }
import ./picture { Palette, View }
import ./report { bytes }
import ./request
import ./scoring { perfect_score }

pub type Session { game: AnyGame, palette: Palette, has_quit: Bool = false }

pub fn Session.new(take game: AnyGame, palette: Palette) -> Session { Session { game, palette } }

pub fn Session.is_over(self) -> Bool { @has_quit or @game.score() is not none }

pub fn Session.welcome(self) -> Text {
  heading = match @game {
    :adversary(game) => report.heading(game.level)
    :manifest(game) => report.manifest_heading(game.manifest.value)
  }

  "THE FRAGMENTED WAREHOUSE\n{heading}"
    + "Type an address to put a crate down, or `help` for the rules.\n\n{@status()}"
}

pub fn Session.respond(edit self, line: Str) -> Text uses nothing {
  require not @is_over()
  claim terminates

  // Only a move or paint changes the game.
  claim request.parse(line) is some(:put(_) | :fit(_) | :fit_all | :paint(_, _, _))
    or identical(@game, old @game)
  claim if request.parse(line) is some(:paint(_, _, _)) { @game.differs_only_in_paint(old @game) }

  // The player is never left waiting for a shipment.
  claim if old @game.phase() is not :round_over { @game.phase() is not :round_over }

  wanted = request.parse(line) else return "Type an address, or `help` for the commands.\n"
  match wanted {
    :put(addresses) => @put(addresses)
    :fit(count) => @fit(count)
    :fit_all => @fit(@game.waiting())
    :scout => @scout()
    :peek => @peek()
    :paint(first, last, byte) => @paint(first, last, byte)
    :look => @status()
    :help => match @game {
      :adversary(_) => request.adversary_help
      :manifest(_) => request.manifest_help
    }
    :quit => {
      @has_quit = true
      "You left before the end, so there's no score.\n"
    }
  }
}

fn Session.put(edit self, addresses: [Int]) -> Text {
  claim if not is_legal(old @game, addresses) { identical(self, old self) }
  claim before Session.move_on(session) { has_placed(session.game, old @game, addresses) }
  claim if is_legal(old @game, addresses) { Session.move_on called }

  moves.place_all(edit @game, addresses) catch reason {
    return report.why_not_placed(@game, reason)
  }

  @move_on()
}

fn Session.fit(edit self, count: Int) -> Text {
  proved require count >= 0
  claim if count > old @game.waiting() { identical(self, old self) } else { Session.move_on called }
  claim before AnyGame.place(game, at) { game.floor().is_lowest_gap(at, game.waiting_size(0)) }
  claim before Session.move_on(session) {
    session.game.waiting() == old @game.waiting() - count or session.game.phase() is :jammed
  }

  claim before Session.move_on(session) {
    session.game.floor().keeps_free_bytes((old @game).floor())
  }

  addresses = moves.fit(edit @game, count) catch reason {
    return report.why_not_placed(@game, reason)
  }

  report.fitted(addresses) + @move_on()
}

fn Session.paint(edit self, first: Int, last: Int, byte: u8) -> Text {
  claim @game.differs_only_in_paint(old @game)
  claim if (old @game).floor().can_paint(first, last) {
    @game.floor().is_after_painting((old @game).floor(), first, last, byte)
  } else {
    identical(self, old self)
  }

  @game.paint(first, last, byte) catch reason { return report.why_not_painted(@game, reason) }
  @peek()
}

// Makes any shipments that are due, and shows where that leaves the player.
fn Session.move_on(edit self) -> Text {
  claim @game.phase() is not :round_over
    and AnyGame.place never called
    and AdversaryGame.place never called
  claim if old @game.phase() is not :round_over { identical(self, old self) }
  claim @game.floor().arrivals == old @game.floor().arrivals
  claim @game.has_same_rules(old @game) and @game.round() >= old @game.round()
  claim @game.floor().bytes == old @game.floor().bytes
    and @game.floor().needed == old @game.floor().needed

  var text = ""
  while @game.phase() is :round_over {
    decreases @game.rounds_left()

    text.add(if @game.is_last_round() { @last_look() } else { @shipment() })
    @game.end_round()
  }

  text + match @game.phase() {
    :placing(_) | :round_over => @status()
    :jammed => @status() + report.outcome(@game) + @afterword()
    :finished => report.outcome(@game) + @afterword()
  }
}

// What follows the score.
fn Session.afterword(self) -> Text {
  match @game {
    :adversary(game) if game.phase is :jammed => ""
    :adversary(game) if game.score() == perfect_score => {
      "Perfect. No allocator could have done it in less.\n"
    }
    :adversary(_) =>
      "The bound can be met. Try again, and `scout` to see how the adversary decides.\n"
    :manifest(game) => "\n{report.comparison(game.manifest)}"
  }
}

fn Session.status(self) -> Text {
  summary = match @game {
    :adversary(game) => {
      (level, floor) = (game.level, game.floor)
      crates = game.waiting.with_noun("crate", "crates")
      "Round {game.round} of {level.rounds}: {crates} of {bytes(game.crate_size())} to place. "
        + "Stock {floor.stock}/{level.stock_limit}. Floor {floor.needed}, bound {level.bound()}.\n"
    }
    :manifest(game) => {
      crates = game.queue().map(crate => "{crate.name} ({crate.size})").join(", ")
      "Round {game.round} of {game.manifest.rounds.size}: {crates} to place. "
        + "Stock {game.floor.stock}. Floor {game.floor.needed}, peak {game.manifest.peak}.\n"
    }
  }

  summary + @plan()
}

fn Session.shipment(self) -> Text {
  match @game {
    :adversary(game) => {
      positions = game.next_positions()
      kept = game.floor.crates().count(crate => positions.pins(crate))
      "Round {game.round} is over. The adversary picks {report.positions(positions)} (*), "
        + "keeps {kept} and ships {game.floor.crate_count() - kept}.\n"
        + "{@draw(:shipment(positions))}\n"
    }
    :manifest(game) => "Round {game.round} is over. Shipped out: {report.leaving(game)}.\n\n"
  }
}

fn Session.scout(self) -> Text {
  if @game.is_last_round() {
    return "This is the last round, so everything will ship out.\n"
  }

  match @game {
    :adversary(game) => @scout_adversary(game)
    :manifest(game) => "Shipping out after this round: {report.leaving(game)}.\n"
  }
}

// Shows how the adversary decides, which is what a player needs to know to beat first fit.
fn Session.scout_adversary(self, game: AdversaryGame) -> Text {
  (unshifted, shifted) = game.positions.halves()
  var text = "Each crate that's kept wastes {bytes(shifted.spacing)}, less its own size.\n"
  for half in [unshifted, shifted] {
    text.add("  Picking {report.positions(half)} wastes {bytes(half.waste(game.floor.rows))}.\n")
  }

  text
    + "The adversary picks the greater waste, or the second on a tie. So far, that's:\n"
    + @draw(:shipment(game.next_positions()))
}

fn Session.peek(self) -> Text {
  "Crates are in brackets. Other bytes are unused or stale.\n{@draw(:contents)}"
}

fn Session.last_look(self) -> Text {
  "The last round is over, and everything ships out.\n{@plan()}\n"
}

fn Session.plan(self) -> Text {
  match @game {
    :adversary(game) => @draw(:plan(game.level.bound()))
    :manifest(game) => @draw(:labeled_plan(game.manifest))
  }
}

fn Session.draw(self, view: View) -> Text { picture.draw(@game.floor(), view, @palette) }
