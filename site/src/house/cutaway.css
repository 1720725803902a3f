.cutaway {
  display: block;
  width: 100%;
  height: 100%;
  background-image: linear-gradient(transparent, #fff5);
  transition: background-color 0.4s;
}

.sky-day { background-color: #b9def0 }
.sky-twilight { background-color: #e6b595 }
.sky-night { background-color: #26345a }

.roof {
  fill: none;
  stroke: #2c3238;
  stroke-width: 11;
  stroke-linejoin: round;
  stroke-linecap: round;
}

.in-place { fill: var(--texture); stroke: #0005 }
.shadow { fill: #0003 }

.to-come {
  fill: none;
  stroke: #fffa;
  stroke-dasharray: 4 4;
}

.hidden-part {
  fill: none;
  stroke: var(--alarm);
  stroke-width: 2;
  stroke-dasharray: 6 4;
}

.buried-part {
  fill: #ff3b2b30;
  stroke: #ff3524;
  stroke-width: 4;
}

text {
  font-size: 10px;
  font-weight: 700;
  text-anchor: middle;
}

.disc { fill: var(--material); stroke: #2b2117; stroke-width: 1.5 }
.digit { fill: #2b2117; font-size: 11px }
.stage-planned .disc { fill: #2b2117b0; stroke: #fffc; stroke-width: 1; stroke-dasharray: 3 2 }
.stage-planned .digit, .sign { fill: white }
.tick { fill: none; stroke: white; stroke-width: 1.6 }

.tag rect { fill: var(--alarm); stroke: white }
.tag text { fill: white }
.torn rect { fill: white; stroke: var(--alarm) }
.torn text { fill: var(--alarm) }
