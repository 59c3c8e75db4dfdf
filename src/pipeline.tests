// Takes a scene's text through the program's stages, for the tests of several modules.
import ./key_log
import ./performance { Take }
import ./picture
import ./scene { Scene }
import ./screen { Film }

// A scene as it was read, and as it was played with one seed.
pub data Played { scene: Scene, takes: List<Take> }

pub fn play(script: Str, seed: Int) -> Played {
  parsed = scene.parse(script)
  takes = performance.perform(parsed, seed)
  Played { scene: parsed, takes }
}

pub fn Played.log(self) -> Text { key_log.write(@takes, @scene.rate) }

pub fn Played.film(self) -> Film { screen.film(@takes, @scene.rate) }

pub fn takes_of(script: Str, seed: Int = 1) -> List<Take> { play(script, seed).takes }

pub fn log_of(script: Str, seed: Int = 1) -> Text { play(script, seed).log() }

pub fn film_of(script: Str, seed: Int = 1) -> Film { play(script, seed).film() }

pub fn svg_of(script: Str, seed: Int = 1) -> Text {
  played = play(script, seed)
  picture.draw(played.scene, played.film())
}
