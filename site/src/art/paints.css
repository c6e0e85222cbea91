/* The paints that the kitchens are drawn with. Each decor chooses its own for the wall, the
   cabinets, the floor and three accents. */
.decor-cream  { --wall: #f6ead0; --paint: #8fae96; --floor: #b4654a; --first: #d9573f; --second: #4f86a8; --third: #e6b044; }
.decor-yellow { --wall: #f7dc8a; --paint: #4f86a8; --floor: #3f5f7a; --first: #3f7fb0; --second: #d9573f; --third: #6aa88c; }
.decor-green  { --wall: #c3dcb8; --paint: #f1e3c0; --floor: #4c6b57; --first: #d8574a; --second: #eab649; --third: #3f8577; }
.decor-pink   { --wall: #f5cbc3; --paint: #54897a; --floor: #7c4a4a; --first: #3f8f84; --second: #c9484f; --third: #eebd5a; }
.decor-blue   { --wall: #bcdbe8; --paint: #ebc15e; --floor: #42526e; --first: #e2703f; --second: #38619c; --third: #eab649; }
.decor-lilac  { --wall: #d9cdea; --paint: #5d5f9c; --floor: #55496b; --first: #e8a93f; --second: #c75a86; --third: #58a596; }
.decor-peach  { --wall: #f9c99b; --paint: #3f6c78; --floor: #8a4f38; --first: #3d8790; --second: #b8443c; --third: #8aa653; }

.tone-first  { --tone: var(--first); }
.tone-second { --tone: var(--second); }
.tone-third  { --tone: var(--third); }

.scene {
  --outline: #3a2c2a;
  stroke: var(--outline);
  stroke-width: 0.7;
  stroke-linejoin: round;

  .thing { overflow: hidden; }

  .wall { fill: var(--wall); }
  .floor { fill: #efe6d2; }
  .tiles { fill: var(--floor); }
  .paint { fill: var(--paint); }
  .tone { fill: var(--tone); }
  .white { fill: #fffaf0; }
  .wood { fill: #cf9558; }
  .wood-dark { fill: #96603a; }
  .iron { fill: #453c40; }
  .steel { fill: #ccd4d8; }
  .brass { fill: #dfb04e; }
  .copper { fill: #cd7442; }
  .terracotta { fill: #c8683f; }
  .glass { fill: #dcefee; }
  .bottle-green { fill: #3d6f4c; }
  .leaf { fill: #6aa257; }
  .red { fill: #d6473c; }
  .orange { fill: #ef9a3e; }
  .lemon { fill: #f6d55c; }
  .crust { fill: #d89b52; }
  .glow { fill: #ffc978; }
  .sun { fill: #fff3bd; }
  .sky { fill: #9fd3ea; }
  .cloud { fill: #fff; }
  .sea { fill: #3f7fb0; }
  .far { fill: #84aecb; }
  .near { fill: #5e7fa3; }

  .flat { stroke: none; }
  .line { fill: none; stroke-linecap: round; }
  .shade { fill: #2a1a1022; stroke: none; }
  .shine { fill: #ffffff42; stroke: none; }

  /* A dashed stroke makes stripes or dots, and unlike a <pattern> it needs no id. */
  .wallpaper { stroke: #ffffff30; stroke-dasharray: 5 5; }
  .gingham { stroke: var(--tone); stroke-opacity: 0.5; stroke-dasharray: 4.55; }
  .folds { stroke: #2a1a1024; stroke-dasharray: 2.5 5.5; }
  .spots { stroke: #fffaf0; stroke-width: 2; stroke-linecap: round; stroke-dasharray: 0 8; }
  .dates { stroke-width: 1.2; stroke-dasharray: 1.6 2.2; }
  .piping { fill: none; stroke: #fffaf0; stroke-width: 1; }
}
