import random
import test_tabs { BrowserTab, css, open_tab, wait }
import ./crater { written_move }
import ./game { Game }
import ./helpers/player { make_moves, move_by_keys, open_game, visit }

with test_tabs

fn rains_past(tab: BrowserTab) -> Int { tab.count(css(".forecast .past")) }

test "a game outlasts a look at its crater, a visit to another, and a reload" {
  set_time_limit(120s)
  tab = open_game()
  visit(tab, 9)
  make_moves(tab, 9, "G8-G9 G9-G10")
  ledger = tab.texts(css(".ledger dd"))
  match each("look", "visit", "reload") {
    "look" => visit(tab, 9)
    "visit" => for crater in [3, 9] { visit(tab, crater) }
    else => tab.reload()
  }

  expect rains_past(tab) == 2 and tab.texts(css(".ledger dd")) == ledger
}

test "two tabs share a crater's game, and leave each other's craters alone" {
  set_time_limit(120s)
  first = open_game()
  visit(first, 9)
  second = open_tab("/")
  second.set_frame_rate(4)
  move_by_keys(first, written_move("G8-G9"))
  wait(1s)
  move_by_keys(second, written_move("G9-G10"))
  wait(1s)
  expect rains_past(first) == 2 and rains_past(second) == 2

  visit(second, 1)
  first.press("h")
  move_by_keys(second, written_move("E6-E7"))
  wait(1s)
  first.click("Let it rain")
  wait(1s)
  expect rains_past(first) == 3 and rains_past(second) == 1
  visit(first, 1)
  visit(second, 9)
  expect rains_past(first) == 1 and rains_past(second) == 3
}

test "a game can be played and left for a while when nothing can be saved" {
  tab = open_game()
  tab.set_storage_full(true)
  visit(tab, 1)
  move_by_keys(tab, written_move("E6-E7"))
  for crater in [0, 1] { visit(tab, crater) }
  expect rains_past(tab) == 1
}

test "a saved game that can't be read doesn't cost the scores" {
  tab = open_game()
  move_by_keys(tab, written_move("C4-D4"))
  tab.store(:local, "bookmarks", `{"The First Notch": {"moves": [{"from": 51, "to": 999}]}}`)
  tab.reload()
  expect tab.is_disabled("Redo")
  tab.click("Craters")
  expect tab.is_visible("1 of 10 solved")
}

// The games that a crater has been through, and the one that Undo and Redo have got to.
data Line { games: List<Game>, at: Int = 0 }

type Deed = move | undo | redo | start_over | visit | reload
const deeds: List<Deed> = [:move, :move, :move, :undo, :redo, :start_over, :visit, :reload]

test "nothing but a move in its place takes a move out of the player's reach" {
  set_time_limit(120s)
  var rng = random.new(u64(each(0..4)))
  tab = open_game()
  tab.set_reduced_motion(true)
  var lines = craters[..3].map(crater => Line { games: [Game(crater)] }), number = 0
  for _ in 0..30 {
    deed = deeds[rng.below(deeds.size)]
    if deed == :visit { number = rng.below(lines.size) }
    edit line = lines[number]
    game = copy line.games[line.at]
    match deed {
      :move => if game.outcome() == :playing {
        moves = game.allowed_moves()
        move = moves[rng.below(moves.size)]
        move_by_keys(tab, move)
        line.at += 1
        line.games.truncate(line.at)
        line.games.push(game.after(move) else panic("not allowed"))
      }
      :undo => {
        tab.press("z")
        line.at = max(line.at - 1, 0)
      }
      :redo => {
        tab.press("y")
        line.at = min(line.at + 1, line.games.size - 1)
      }
      :start_over => {
        tab.press("r")
        line.at = 0
      }
      :visit | :reload => {
        if deed == :visit { visit(tab, number) } else { tab.reload() }
        if game.outcome() != :playing { line.at = 0 }
      }
    }

    now = line.games[line.at]
    figures = [now.fallen, now.water.barrels(), now.lost].map(barrels => barrels.with_commas())
    expect rains_past(tab) == line.at and tab.texts(css(".ledger dd")) == figures
    expect tab.is_disabled("Undo") == (line.at == 0)
    expect tab.is_disabled("Redo") == (line.at == line.games.size - 1)
  }
}
