// The state of play.
import ./menu

pub var bin = menu.opening()
pub live survey = @bin.survey()
