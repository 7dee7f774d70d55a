// How a player is shown, wherever a game lists them.
import icons { Icon }

// It's a badge, since a person could put any word or picture in their name.
pub view RobotBadge() { <span class="badge robot"><Icon name={icons.bot}/>"Robot"</span> }
