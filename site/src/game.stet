// The page's state. Other files read it, and change it only through the functions here.
import router
import ./level { Level, first_level }

pub live level = Level.from_address(router.query("grade"), router.query("seed")) else first_level
pub live puzzle = @level.puzzle()
