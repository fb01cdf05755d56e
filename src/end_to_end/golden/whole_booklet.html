<!doctype html>
<html lang="en">
<head>
<meta charset="utf-8">
<meta name="viewport" content="width=device-width, initial-scale=1">
<title>Test</title>
<style>
  body { max-width: 48rem; margin: 0 auto; padding: 0 1rem; font: 12pt/1.35 system-ui, sans-serif; }
  section { margin: 2.5rem 0; }
  section + section { break-before: page; }
  p { margin: 0.4rem 0; }
  figure { margin: 0 0 0.7rem; break-inside: avoid; }
  figcaption { font-size: 10pt; }
  table { width: 100%; margin: 1rem 0; border-collapse: collapse; font-variant-numeric: tabular-nums; }
  tr { break-inside: avoid; }
  th, td { padding: 0.15rem 0.5rem; border-bottom: 1px solid #ccc; }
  th, .tie td { border-bottom: 2px solid #000; }
  td:first-child { width: 1%; white-space: nowrap; }
  .left { text-align: left; }
  .right { text-align: right; }
  .cloth { display: block; height: 4rem; outline: 1px solid #999; }
  .swatch { width: 2.2rem; height: 1rem; vertical-align: middle; outline: 1px solid #999; }
  .refusals p { margin-bottom: 1rem; padding: 0.5rem; border: 2px solid #b00020; }
  .steps td:nth-child(2), .steps td:last-child { font-weight: bold; }

  /* A box to tick when the step is wound. */
  .steps td:first-child::before {
    content: "";
    display: inline-block;
    width: 0.8rem;
    height: 0.8rem;
    margin-right: 0.7rem;
    border: 1px solid #000;
    vertical-align: middle;
  }

  @media print { section { margin: 0; } }
</style>
</head>
<body>
<section>
<h1>Test</h1>
<div class="refusals"><p>belt by Ana can&#39;t be 2 cm wide: that&#39;s wider than the 1 cm loom. The nearest workable width is 1 cm (10 threads).</p></div>
<figure><svg class="cloth" role="img" aria-label="belt by Juana" width="100.00%"
  viewBox="0 0 20 1" preserveAspectRatio="none" shape-rendering="crispEdges"><rect x='0' width='8' height='1' fill='#ff0000'/><rect x='8' width='4' height='1' fill='#0000ff'/><rect x='12' width='8' height='1' fill='#ff0000'/></svg><figcaption>belt by Juana: 20 threads, 2 cm</figcaption></figure>
<figure><svg class="cloth" role="img" aria-label="strap by Juana" width="50.00%"
  viewBox="0 0 10 1" preserveAspectRatio="none" shape-rendering="crispEdges"><rect x='0' width='3' height='1' fill='#ff0000'/><rect x='3' width='4' height='1' fill='#0000ff'/><rect x='7' width='3' height='1' fill='#ff0000'/></svg><figcaption>strap by Juana: 10 threads, 1 cm</figcaption></figure>

<table><thead><tr><th></th><th class='left'>Piece</th><th class='left'>Weaver</th><th class='right'>Make</th><th class='right'>Threads</th><th class='right'>Width</th><th class='right'>Asked for</th></tr></thead><tbody>
<tr><td></td><td class='left'>belt</td><td class='left'>Juana</td><td class='right'>1</td><td class='right'>20</td><td class='right'>2 cm</td><td class='right'>2 cm</td></tr>
<tr><td></td><td class='left'>strap</td><td class='left'>Juana</td><td class='right'>3</td><td class='right'>10</td><td class='right'>1 cm</td><td class='right'>1 cm</td></tr>
</tbody></table>
</section>
<section>
<h2>Test: belt by Juana</h2>
<svg class="cloth" role="img" aria-label="belt by Juana" width="100.00%"
  viewBox="0 0 20 1" preserveAspectRatio="none" shape-rendering="crispEdges"><rect x='0' width='8' height='1' fill='#ff0000'/><rect x='8' width='4' height='1' fill='#0000ff'/><rect x='12' width='8' height='1' fill='#ff0000'/></svg>
<p>Wind 1 warp of 20 threads, with each thread 140 cm long.</p><p>At 10 threads/cm it weaves 2 cm wide (2 cm asked for).</p><p>Tie a counting cord at each checkpoint, every 10 threads.</p><p>It reads the same from both edges. The center is between threads 10 and 11.</p>
<div class="steps"><table><thead><tr><th class='left' colspan='6'>Test: belt by Juana</th></tr><tr><th></th><th class='right'>Wind</th><th class='left'>Yarn</th><th class='right'>From</th><th class='right'>To</th><th class='left'>Checkpoint</th></tr></thead><tbody>
<tr><td><svg class='swatch' viewBox='0 0 1 1' preserveAspectRatio='none'><rect x='0' width='1' height='1' fill='#ff0000'/></svg></td><td class='right'>8</td><td class='left'>a</td><td class='right'>1</td><td class='right'>8</td><td class='left'></td></tr>
<tr class='tie'><td><svg class='swatch' viewBox='0 0 1 1' preserveAspectRatio='none'><rect x='0' width='1' height='1' fill='#0000ff'/></svg></td><td class='right'>2</td><td class='left'>b</td><td class='right'>9</td><td class='right'>10</td><td class='left'>tie 1: 10 wound</td></tr>
<tr><td><svg class='swatch' viewBox='0 0 1 1' preserveAspectRatio='none'><rect x='0' width='1' height='1' fill='#0000ff'/></svg></td><td class='right'>2</td><td class='left'>b</td><td class='right'>11</td><td class='right'>12</td><td class='left'></td></tr>
<tr class='tie'><td><svg class='swatch' viewBox='0 0 1 1' preserveAspectRatio='none'><rect x='0' width='1' height='1' fill='#ff0000'/></svg></td><td class='right'>8</td><td class='left'>a</td><td class='right'>13</td><td class='right'>20</td><td class='left'>tie 2: 20 wound</td></tr>
</tbody></table></div>
<p><b>Final count: 16 a + 4 b = 20 threads.</b></p>
</section>
<section>
<h2>Test: strap by Juana</h2>
<svg class="cloth" role="img" aria-label="strap by Juana" width="100.00%"
  viewBox="0 0 10 1" preserveAspectRatio="none" shape-rendering="crispEdges"><rect x='0' width='3' height='1' fill='#ff0000'/><rect x='3' width='4' height='1' fill='#0000ff'/><rect x='7' width='3' height='1' fill='#ff0000'/></svg>
<p>Wind 3 warps of 10 threads, with each thread 88 cm long.</p><p>At 10 threads/cm it weaves 1 cm wide (1 cm asked for).</p><p>Tie a counting cord at each checkpoint, every 10 threads.</p><p>It reads the same from both edges. The center is between threads 5 and 6.</p>
<div class="steps"><table><thead><tr><th class='left' colspan='6'>Test: strap by Juana</th></tr><tr><th></th><th class='right'>Wind</th><th class='left'>Yarn</th><th class='right'>From</th><th class='right'>To</th><th class='left'>Checkpoint</th></tr></thead><tbody>
<tr><td><svg class='swatch' viewBox='0 0 1 1' preserveAspectRatio='none'><rect x='0' width='1' height='1' fill='#ff0000'/></svg></td><td class='right'>3</td><td class='left'>a</td><td class='right'>1</td><td class='right'>3</td><td class='left'></td></tr>
<tr><td><svg class='swatch' viewBox='0 0 1 1' preserveAspectRatio='none'><rect x='0' width='1' height='1' fill='#0000ff'/></svg></td><td class='right'>4</td><td class='left'>b</td><td class='right'>4</td><td class='right'>7</td><td class='left'></td></tr>
<tr class='tie'><td><svg class='swatch' viewBox='0 0 1 1' preserveAspectRatio='none'><rect x='0' width='1' height='1' fill='#ff0000'/></svg></td><td class='right'>3</td><td class='left'>a</td><td class='right'>8</td><td class='right'>10</td><td class='left'>tie 1: 10 wound</td></tr>
</tbody></table></div>
<p><b>Final count: 6 a + 4 b = 10 threads.</b></p>
</section>

<section>
<h2>Test: yarn order</h2>
<table><thead><tr><th></th><th class='left'>Yarn</th><th class='right'>Length</th><th class='right'>Weight</th><th class='right'>Have</th><th class='right'>Buy</th><th class='right'>Left over</th></tr></thead><tbody>
<tr><td><svg class='swatch' viewBox='0 0 1 1' preserveAspectRatio='none'><rect x='0' width='1' height='1' fill='#ff0000'/></svg></td><td class='left'>a</td><td class='right'>39 m</td><td class='right'>4 g</td><td class='right'>0 g</td><td class='right'>1 × 100 g</td><td class='right'>96 g</td></tr>
<tr><td><svg class='swatch' viewBox='0 0 1 1' preserveAspectRatio='none'><rect x='0' width='1' height='1' fill='#0000ff'/></svg></td><td class='left'>b</td><td class='right'>17 m</td><td class='right'>2 g</td><td class='right'>50 g</td><td class='right'>none</td><td class='right'>48 g</td></tr>
</tbody></table>
<p>This is warp yarn only, with take-up and loom waste. Weft is extra.</p><p>For: 1 × belt by Juana, 3 × strap by Juana.</p><p>NOT INCLUDED, as the width was refused: 2 × belt by Ana.</p>
</section>
</body>
</html>
