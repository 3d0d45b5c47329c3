import widgets/tabs
import widgets/toasts
import widgets/tooltips
import ./chest_room { ChestRoom }
import ./free_loom { FreeLoom }
import ./game
import ./how_to_play { HowToPlay }
import ./kept
import ./puzzle_room { PuzzleRoom }
import ./sharing

table Room  | title: Str {
  puzzle    | "Puzzle"
  free_loom | "Free loom"
  chest     | "Chest"
}

var room: Room = if sharing.linked_cloth() is none { :puzzle } else { :free_loom }

view Page() {
  <div class="page">
    <header class="masthead">
      <h1>"Weave a Spelling Tartan"</h1>
      <tabs.Tabs
        id="rooms"
        aria-label="Rooms"
        items={Room.all}
        selected={@room}
        on.select={@room = value}
      >
        view label(tab) {
          {tab.title}
          if tab == :chest and not kept.cloths.is_empty() { " ({kept.cloths.size})" }
        }
      </tabs.Tabs>
      <HowToPlay/>
    </header>
    <main>
      <tabs.Panel id="rooms">
        match @room {
          :puzzle => if game.shows_loom { <PuzzleRoom/> }
          :free_loom => <FreeLoom/>
          :chest => <ChestRoom/>
        }
      </tabs.Panel>
    </main>
    <tooltips.Tooltips/>
    <toasts.ToastList/>
  </div>
}
