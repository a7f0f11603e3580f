.curtain { fill: #961c25 }
.folds { fill: none; stroke: #6f1119; stroke-width: 5 }
.apron { fill: #3a2016 }
.brass { fill: #d8a640 }
.pole { fill: #fffaf0 }
.shine { fill: white; opacity: 0.4 }
.spiral { fill: #c62a31; animation: climb 2.4s linear infinite }
.spiral .blue { fill: #2b5797 }

.glow { fill: #f0a92f; opacity: 0; transition: opacity 1.2s }
.rays { fill: white; opacity: 0.05; transition: opacity 1.2s }

.ring {
  fill: none;
  stroke: #fff6d8;
  stroke-width: 10;
  opacity: 0;
  animation: spread 2.4s ease-out 3;
}

.ringing .glow { opacity: 0.9 }
.ringing .rays { opacity: 0.25; animation: turn 6s linear infinite }

.confetti {
  fill: var(--voice-light);
  transform-box: fill-box;
  transform-origin: center;
  animation: fall linear;
}

@keyframes fall { to { transform: translate(30px, 460px) rotate(900deg) } }
@keyframes climb { from { transform: translateY(44px) } }
@keyframes turn { to { transform: rotate(20deg) } }
@keyframes spread { from { transform: scale(0.2); opacity: 0.9 } }

@media (prefers-reduced-motion: reduce) {
  .spiral, .ring, .confetti, .ringing .rays { animation: none }
}
