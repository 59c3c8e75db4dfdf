// browser.py puts this in the SVG. It reports each bubble's text, the width that the SVG gives it,
// and the width that it has in the font.
const pen = new OffscreenCanvas(1, 1).getContext('2d');
pen.font = '1000px Arial, "Liberation Sans"';
const widths = [...document.querySelectorAll('defs text')].map(text => [
  text.textContent,
  Number(text.getAttribute('textLength')),
  (pen.measureText(text.textContent.normalize()).width * 17) / 1000,
]);
document.documentElement.textContent = JSON.stringify(widths);
