// Which safe the page's address asks for.
import router
import ./bests
import ./choice { Choice }
import ./showpieces { Showpiece }

pub live code = router.query("safe")
pub live named = Choice.parse(@code else "")
pub live is_unknown = @code is not none and @named is none

pub fn requested() -> Choice {
  @named else :showpiece(bests.progress.first_unopened() else Showpiece.music_box)
}
