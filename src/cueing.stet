// Decides when players start and stop, and takes in what they write and how they end.
part of station

// Players start this long before they're expected on air, and at most this many items ahead.
const lead = 10s
const max_cued = 8

fn Station.cue_early(edit self) {
  claim same_but_for_players(old @slots, @slots) and identical(@progress, old @progress)

  for index in @starting_soon(@slots) { _ = @cue(index) }
}

fn Station.starting_soon(self, slots: [Slot]) -> List<Size> {
  running_order.starting_soon(slots, @now, @frames(lead), max_cued)
}

// Returns the slot's player. If it has none, this asks for one, and for its backup's.
fn Station.cue(edit self, index: Size) -> Int {
  claim @slots == (old @slots).with_item_at(index, Slot {
    ..(old @slots)[index],
    player: result,
    standby: @slots[index].standby,
  })

  // No player that's started for an item on its backup has the item's own command.
  claim before Station.add_deck(_, deck) {
    slot = (old @slots)[index]
    slot.backup_start is none or slot.item.backup == deck.command
  }

  slot = @slots[index]
  if slot.player is some(player) { return player }
  is_live = slot.item.is_live and not slot.is_on_backup()
  var deck = Deck.new(@settings.rate, slot.command(), is_live)
  if not is_live {
    heard = @aired_before_skip(slot)
    deck.seek_past_aired(heard)
    deck.seek_ahead(slot.place() - heard)
  }

  player = @add_deck(deck)
  if slot.item.backup is some(command) and not slot.is_on_backup() {
    @slots[index].standby = @add_deck(Deck.new(@settings.rate, command))
  }

  @slots[index].player = player
  player
}

// Asks for the deck's player to be started, and returns its number.
fn Station.add_deck(edit self, take deck: Deck) -> Int {
  player = @next_player
  @next_player += 1
  @cues.push_back(Cue { player, command: deck.command })
  @decks[player] = deck
  player
}

// Returns a player to start, if there is one.
pub fn Station.next_cue(edit self) -> Cue? {
  @cues.retain(cue => @decks.get(cue.player)?.room() is not none)
  cue = try @cues.pop_front()
  edit deck = @decks.get(cue.player) else panic("the other cues were dropped")
  deck.start()
  cue
}

// Returns how many bytes to read from a player, or none if it should be stopped.
pub fn Station.room(self, player: Int) -> Int? { @decks.get(player)?.room() }

pub fn Station.feed(edit self, player: Int, piece: [u8]) {
  if edit @decks.get(player) is some(deck) { deck.feed(piece) }
}

pub fn Station.player_ended(edit self, player: Int, ending: Ending) {
  edit deck = @decks.get(player) else return
  index = @slots.find_where(slot => slot.player == player or slot.standby == player)
    else panic("a deck has a slot")
  slot = @slots[index]
  if deck.end(ending, slot.turn is :waiting) is some(reason) {
    whose = if slot.standby == player or slot.is_on_backup() { "backup" } else { "player" }
    @log(:retry, slot.item.id.name, "its {whose} failed: {reason}")
  }

  @shorten(index)
}

// The player that ended has gone, and so has everything that it started.
pub fn Station.player_gone(edit self, player: Int) {
  if edit @decks.get(player) is some(deck) { deck.note_gone() }
}

// Stops the players of the items that have gone, or are no longer due soon. A short recording gives
// its time to the songs above it, and so puts its own turn off. It's still wanted if it would be
// due soon once it and those below it were stopped, since they'd then need all their lengths.
fn Station.stop_unwanted_players(edit self) {
  claim same_order(old @slots, @slots) and players_kept(old @slots, old @decks, @decks)

  soon = @starting_soon(@slots)
  var stopped = copy @slots
  for index in reverse 0..@slots.size {
    slot = @slots[index]
    if slot.turn is not :waiting or slot.player is none { continue }
    left = @frames(slot.item.length) - slot.position
    stopped[index] = Slot { ..slot, left, player: none, standby: none }
    if not soon.has(index) and not @starting_soon(stopped).has(index) {
      @slots[index] = stopped[index]
    }
  }

  @drop_unused_decks()
}

fn Station.drop_unused_decks(edit self) {
  players = Set.of(@slots.filter_map(slot => slot.player) + @slots.filter_map(slot => slot.standby))
  @decks.retain((player, _) => players.has(player))
}
