// The tests of the whole program are in scenarios/, by subject. They run the real main on a
// simulated machine.
import server/scenarios

pub fn with_tool(scene: fn()) { scenarios.run(main, autostart: false, scene) }
