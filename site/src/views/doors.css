.doors { display: flex; gap: .3rem; align-items: end }

.door { display: flex; flex-direction: column; align-items: stretch; flex: var(--width) 1 0; min-width: 0; padding: 0; text-align: center; line-height: 1.2; cursor: pointer; background: none }
.door strong { margin-top: .3rem; font-size: .85rem }
.door small { font-size: .72rem; color: var(--muted-foreground) }
.locker { --width: 4; --height: 2.3rem }
.closet { --width: 4.5; --height: 3rem }
.room { --width: 5.6; --height: 3.4rem }
.studio { --width: 6.6; --height: 3.7rem }
.garage { --width: 7.8; --height: 4rem }

.frame { position: relative; display: block; height: var(--height); overflow: hidden; background: #2b2621; border: 3px solid var(--faint); border-bottom: 0; border-radius: 4px 4px 0 0 }
.frame svg { position: absolute; bottom: 0; left: 50%; height: 55%; translate: -50% }

.shutter { position: absolute; inset: 0; background: repeating-linear-gradient(transparent 0 5px, #0003 5px 6px) bottom, #e8701f; transition: translate .35s ease, background-color .2s }
.shutter::after { content: ""; position: absolute; bottom: 3px; left: 50%; width: 10px; height: 2px; translate: -50%; background: #fffc; border-radius: 1px }
.door:hover .shutter { translate: 0 -14% }
.door[aria-pressed=true] .shutter { translate: 0 -76% }
.door[aria-pressed=true] .frame { border-color: var(--foreground) }
.dimmed .shutter { background-color: light-dark(#cfc6b9, #6b635a) }
