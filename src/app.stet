// One sitting at the game, and what the player can do in it. This knows nothing about the screen.
import ./grid { Heading }
import ./mystery { Mystery }
import ./walk { Walk }

pub type App {
  pub readonly seed: u64,
  pub readonly walk: Walk,
  // What came of her last action, if there's anything to say.
  pub readonly notice: Text = "",
}

pub fn App.new(seed: u64) -> App { App { seed, walk: Walk(Mystery.generate(seed)) } }

pub fn App.go(edit self, heading: Heading) {
  @notice = if @walk.go(heading) { "" } else { obstacle(@walk, heading) }
}

pub fn App.kneel_or_stand(edit self) {
  @walk.kneel_or_stand()
  @notice = ""
}

fn obstacle(morning: Walk, heading: Heading) -> Text {
  square = morning.at.moved(heading) else return "The wood ends here."
  ground = morning.mystery.night.snow.wood.ground(square)
  if ground is :brambles {
    "The brambles are too thick to enter, or to see into."
  } else {
    "A {ground.name} is in the way."
  }
}
