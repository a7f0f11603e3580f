.bass { --skin: #8d5a3b; --hair: #e9e4dc; --tilt: 5deg }
.baritone { --skin: #f3c9a5; --hair: #a4502a; --tilt: 3deg }
.lead { --skin: #e3ac80; --hair: #2c211c; --tilt: -3deg }
.tenor { --skin: #bd8258; --hair: #221a17; --tilt: -6deg }

.skin { fill: var(--skin) }
.nose { fill: color-mix(in srgb, var(--skin) 78%, #a3301f) }
.cheek { fill: #e2493a; opacity: 0.22; transition: opacity 0.5s }
.hair { fill: var(--hair) }
.eye { fill: #231a16 }
.mouth { fill: #4a1014 }
.tongue { fill: #e5686a }
.sweat { fill: #a9dcff }
.shirt { fill: #fffaf0 }
.trim { fill: var(--voice) }
.stud { fill: var(--gold); stroke: #6d4d12 }
.straw { fill: #f0d28a; stroke: #c39d4b; stroke-width: 1.5 }
.vest, .front { stroke: rgb(0 0 0 / 0.25); stroke-width: 1.5 }
.teeth { fill: white; stroke: #4a1014; stroke-width: 2 }

.line, .brow, .spectacles { fill: none; stroke-linecap: round; stroke-linejoin: round }
.line { stroke: #231a16; stroke-width: 2.6 }
.brow { stroke: var(--hair); stroke-width: 4 }
.spectacles { stroke: #6d4d12; stroke-width: 2 }

.head, .arm, .boater { transition: transform 0.6s cubic-bezier(0.3, 1.4, 0.5, 1) }
.head { transform-origin: 0 45px }
.arm { transform: rotate(-8deg) }

:is(.singing, .beaming) .head { transform: rotate(var(--tilt)) }
.singing .arm { transform: rotate(-32deg) }
.beaming .arm { transform: rotate(-152deg) }
.beaming .boater { transform: translateY(-14px) rotate(calc(-2 * var(--tilt))) }
.wincing .head { transform: translateY(6px) }
.sheepish .head { transform: translateY(4px) rotate(calc(-2 * var(--tilt))) }
.sheepish .cheek { opacity: 0.7 }

@media (prefers-reduced-motion: reduce) {
  .head, .arm, .boater { transition: none }
}
