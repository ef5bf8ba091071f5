@import "stet/look";

@palette { color: #a8402c; gray: warm }

:root {
  --font-heading: "Iowan Old Style", "Palatino Linotype", Palatino, Georgia, "Liberation Serif", serif;
  --ink: #3a2a22;
  --paper: #fffaf0;
  --gold: #f2b822;
}

/* Each of these is dark enough to carry white. */
.role-joker { --role: #c9601a }
.role-scholar { --role: #2f5fa8 }
.role-gossip { --role: #a8467f }
.role-artist { --role: #0f8078 }
.role-helper { --role: #4c8232 }
.role-cook { --role: #8c5a2b }
.role-rebel { --role: #b92d2d }
.role-peacemaker { --role: #3483a3 }
.role-entertainer { --role: #cc3a6b }
.role-dreamer { --role: #6a5bb8 }
.role-daredevil { --role: #96740a }
.role-magician { --role: #4b3470 }

.emblem svg { width: 24px; height: 24px; stroke-width: 2.4 }
