@import "stet/look";

@palette { color: #1f6f78; gray: warm }

:root {
  --font-size: 14px;
  --font-heading: Charter, Georgia, "Liberation Serif", serif;
  --radius: 6px;
  --alarm: #d92d20;
  --wet: #2f8fd6;
  --away: #8b5cc9;
  --off-hours: light-dark(#f1ede5, #100f0d);
  --drying-stripes: repeating-linear-gradient(120deg, var(--wet) 0 3px, #b5dcf7 3px 6px);
}

/* A material has the same color on the timeline and in the house. */
.material-air_sealing { --material: #f7a457; --texture: url(#texture-air_sealing) }
.material-baffles { --material: #b9d98a; --texture: url(#texture-baffles) }
.material-borate { --material: #93d3b7; --texture: url(#texture-borate) }
.material-membrane { --material: #b7c6f2; --texture: url(#texture-membrane) }
.material-batts { --material: #cbbd78; --texture: url(#texture-batts) }
.material-loose_fill { --material: #f4b6c6; --texture: url(#texture-loose_fill) }
.material-cellulose { --material: #bfb2a3; --texture: url(#texture-cellulose) }
.material-foam { --material: #f6de72; --texture: url(#texture-foam) }
.material-fire_coat { --material: #b9c2c9; --texture: url(#texture-fire_coat) }
.material-wallboard { --material: #e0ddd3; --texture: url(#texture-wallboard) }
.material-compound { --material: #faf5e6; --texture: url(#texture-compound) }
.material-paint { --material: #9fd2d6; --texture: url(#texture-paint) }

.swatch {
  display: inline-block;
  width: 13px;
  height: 13px;
  margin-right: 7px;
  border: 1px solid #0005;
  border-radius: 3px;
  background: var(--material);
  vertical-align: -2px;
}

/* A bar's tip lies over the next lane, whose bars have to stay within reach. */
.floating-panel:has([role="tooltip"]) { pointer-events: none }
