.portrait { display: block; width: 100% }

.coat-ginger { --fur: #f0a04e; --shade: #d47a2c; --pale: #fdebd0 }
.coat-cocoa { --fur: #a9795a; --shade: #82573e; --pale: #efdcc6 }
.coat-cream { --fur: #efd9b0; --shade: #d2b07c; --pale: #fffaf0 }
.coat-slate { --fur: #94a1b2; --shade: #6f7d91; --pale: #e8edf3 }
.coat-mint { --fur: #86cdb0; --shade: #53a688; --pale: #ecf8e4 }
.coat-lilac { --fur: #bba2dd; --shade: #957ac0; --pale: #f4ecfb }

.fur { fill: var(--fur) }
.shade { fill: var(--shade) }
.pale { fill: var(--pale) }
.paw { stroke: var(--shade); stroke-width: 1.5 }
.pink { fill: #f29a9a }
.cheek { opacity: 0.6 }
.horn { fill: #f3cf6b }
.ink { fill: #3b2a24 }
.glint { fill: #fff }
.shadow { fill: #3b2a24; opacity: 0.14 }
.line, .limb, .stripes { fill: none; stroke-linecap: round; stroke-linejoin: round }
.line { stroke: #3b2a24; stroke-width: 3 }
.thin { stroke-width: 1.4 }
.limb { stroke: var(--shade); stroke-width: 14 }
.stripes { stroke: var(--shade); stroke-width: 4 }

.figure, .trunk { transform-origin: 100px 190px }
.head { transform-origin: 100px 120px }
.tail { transform-origin: 140px 174px }
.head, .trunk, .paw { transition: transform 0.6s }

[data-pose=rest] .trunk { transform: translateX(14px) scale(1.3, 0.8) }
[data-pose=rest] .head { transform: translate(-14px, 56px) rotate(-9deg) }
[data-pose=rest] .paw { transform: translateX(-16px) }
[data-pose=mischief] .head { transform: translateY(8px) rotate(8deg) }
[data-pose=scrounging] .head { transform: rotate(-7deg) }

@media (prefers-reduced-motion: no-preference) {
  [data-pose=rest] .figure { animation: breathe 2.2s ease-in-out infinite alternate }
  [data-pose=play] .figure { animation: hop 0.45s ease-out infinite alternate }
  [data-pose=mischief] .tail, [data-pose=scrounging] .tail {
    animation: wag 0.7s ease-in-out infinite alternate;
  }
}

@keyframes breathe { to { transform: scale(1.015, 1.04) } }
@keyframes hop { to { transform: translateY(-12px) rotate(2deg) } }
@keyframes wag { to { transform: rotate(12deg) } }
