.room { display: block; width: 100%; height: 100%; --wall: #fbe7cf; --floor: #dcb58a; --trim: #fffaf2; --sky: #b5e0f5 }
.night { --wall: #625d85; --floor: #7d6672; --trim: #a7a0c2; --sky: #232850 }

.wall { fill: var(--wall) }
.floor { fill: var(--floor) }
.trim { fill: var(--trim) }
.sky { fill: var(--sky) }
.sun { fill: #ffd969 }
.cloud, .thought { fill: #fff }
.stars { stroke: #fff; stroke-width: 3; stroke-linecap: round }
.frame { fill: none; stroke: var(--trim); stroke-width: 6; stroke-linecap: round; stroke-linejoin: round }
.rug { fill: #c9654a; stroke: #e9a183; stroke-width: 5 }
.leaf { fill: #6aa56f }
.pot { fill: #b85c3c }
.soil { fill: #5d4030 }
.fern { transform-origin: 78px 240px; transition: transform 0.6s }
.toppled { transform: translate(22px, 6px) rotate(-82deg) }
.morsel { fill: #8d5a34; stroke: #6d4225 }
.glass { fill: #ffffff80; stroke: #fff; stroke-width: 2 }
.treat { fill: #dfa04f; stroke: #b87a30 }
.bowl { fill: #4f93b8 }
.snore { fill: none; stroke: #a59ae0; stroke-width: 4; stroke-linecap: round; stroke-linejoin: round }
.ball circle { fill: #3f9f8a }
.ball path { fill: none; stroke: #fff; stroke-width: 3 }
.slipper { fill: #7f8fd6 }
.slipper rect { fill: #f6ead8 }
.thought path { fill: #e98a6b }

@media (prefers-reduced-motion: no-preference) {
  .ball { animation: bounce 0.6s ease-out infinite alternate }
  .snore, .thought { animation: drift 2.2s ease-in-out infinite alternate }
}

@keyframes bounce { to { transform: translateY(-44px) } }
@keyframes drift { to { transform: translate(2px, -6px) } }
