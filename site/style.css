@import "stet/look";
@import "./styles/base.css";
@import "./styles/attention.css";
@import "./styles/cards.css";
@import "./styles/field.css";
@import "./styles/matches.css";
@import "./styles/picks.css";
@import "./styles/reports.css";
@import "./styles/robots.css";
@import "./styles/scouts.css";
@import "./styles/setup.css";
@import "./styles/welcome.css";

/* Red and blue belong to the alliances, so the page's own color is neither. */
@palette { color: #0f766e; gray: cool }
