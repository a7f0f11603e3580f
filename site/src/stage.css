#stage {
  display: block;
  width: 100%;
  scroll-margin: 10px;
  border-radius: 14px;
  box-shadow: 0 0 0 2px #d8a640, 0 12px 30px rgb(0 0 0 / 0.4);
}

.name {
  fill: var(--voice-light);
  font: 700 18px var(--font-heading);
  letter-spacing: 0.06em;
  text-anchor: middle;
}

.spotlight { fill: #fff3c4; opacity: 0; transition: opacity 0.3s }
.spotlight.lit { opacity: 0.32 }

.performer { cursor: pointer; transition: filter 0.3s }
.dim { filter: brightness(0.62) }
