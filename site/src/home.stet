// One game, as it's saved.
import json { Json }
import ./bin as bins { Bin, BinV1 }

pub type Home { pub readonly bin: Bin }

pub Home is Json {
  is_saved = true
  version = 2
  fn upgrade(take old: BinV1) -> Home { Home(old.with_layers()) }
}

pub fn Home.new(take bin: Bin) -> Home { Home { bin } }
