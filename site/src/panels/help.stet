// The dialog that explains what's on the screen.
import widgets/dialog
import widgets/shortcuts
import ../commands

pub view Help() {
  <dialog.Dialog class="help" aria-label="How it works" on.close={commands.show_help(false)}>
    <h2 tabindex="-1" autofocus>"How it works"</h2>
    <p>
      "The gold satellites are cameras. They take tiles of the sunset as they cross the glowing fan "
      "of dusk, and each tile has to reach a green ground station."
    </p>
    <p>
      "A faint line is a link that's open. It needs a clear view past the planet, within radio "
      "range, and it carries one tile at a time. The squares over a satellite are its memory."
    </p>
    <p>
      "Orbits are predictable, so each tile is booked all the way down, on the earliest route that "
      "has room, and trades that for a faster one if one comes free. If you move anything, every "
      "tile is booked again. A beam that you cut loses nothing, since the sender keeps its tile "
      "until the next holder has it."
    </p>
    <p>
      "The ring follows one tile, and the dots are the route that's booked for it. Tap any tile in "
      "the panorama to see the way that it came."
    </p>
    <p>
      "The forecast says just what the coming day of 150 s will bring if you leave the sky alone: "
      "the tiles that will land, their average trip, and the shots that cameras in the dusk will "
      "miss for lack of room. Point at a bar or tap it for its landings. The fullest satellite has "
      "a full memory for longest, and the idlest hands on the fewest tiles."
    </p>
    <p>
      "After a change, the figures are compared with the same day without it, whose bars are the "
      "faint ones. A whole drag is one change, and so are changes less than two seconds apart. "
      "When the day ends, the next is forecast."
    </p>
    <shortcuts.Sheet commands={commands.all}/>
    <footer><button on.click={commands.show_help(false)}>"Close"</button></footer>
  </dialog.Dialog>
}
