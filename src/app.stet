// The state of the interface, and what a volunteer can do to it. It knows nothing of the screen.
import ./plan { Plan }

pub type App { pub readonly plan: Plan }

pub fn App.new(take plan: Plan) -> App { App { plan } }
