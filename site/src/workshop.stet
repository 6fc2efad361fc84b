// The crater that's being built, and what its maker can do to it.
import ./design { blank }
import ./play
import ./scene { building }

pub live design = play.made?.design else blank
pub live scene = building(@design)
