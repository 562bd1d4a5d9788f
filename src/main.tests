// The tests that run the real main are in scenes/, by topic. Only this file can name it.
import server/scenarios

// Tells the story on a simulated machine that has the command installed.
pub fn with_program(story: fn()) { scenarios.run(main, autostart: false, story) }
