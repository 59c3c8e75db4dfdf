// Measures what the browser has drawn. It's evaluated in an open SVG, in a window of the phone's
// size, so every length is in the phone's pixels.

// The SVG only gives a class to what its styles need, and the tests read it just as it's saved. So
// most parts are known by something in their drawing that no other part has. If that changes in
// picture.stet or keypad.stet, it has to change here too.
const parts = {
  // Of the rectangles that come and go, only the field has a border.
  field: '.phone > g > rect[stroke]',
  // The word above the keys is stretched to a length too, but it's centred.
  line: '.phone > g > text[textLength]:not([text-anchor="middle"])',
  // The only other rectangle that's see-through is the veil over the keys, whose opacity is .7.
  highlight: 'rect[opacity=".55"]',
  // Nothing else in the tests' scenes is so thin, not even a key.
  caret: 'rect[width="2"]',
  // A message is drawn once, among the definitions, and then placed wherever it's in view.
  bubble: 'use',
  dots: '.dots',
  // This is the width of the slot above the keys, whose word is the next element.
  suggestion: '.phone > g > rect[width="162"]',
  // The header's and the keys' text never comes or goes, so it's in no group of its own.
  label: '.phone > text',
};

const all = (selector, within = document) => [...within.querySelectorAll(selector)];
const visible = selector => all(selector).filter(each => getComputedStyle(each).visibility == 'visible');

function box(element, down = 0) {
  const { x, y, width, height } = element.getBBox();
  return { left: x, right: x + width, top: y + down, bottom: y + height + down };
}

// `edges` has where each UTF-16 unit starts, and then where the last ends, and `ends` where each
// does. `sides` has the line's two outer edges, which needn't be among `edges` if it has words of
// both directions.
function line(text, down = 0) {
  const size = text.getNumberOfChars();
  const edges = Array.from({ length: size }, (_, at) => text.getStartPositionOfChar(at).x);
  if (size > 0) edges.push(text.getEndPositionOfChar(size - 1).x);
  const ends = Array.from({ length: size }, (_, at) => text.getEndPositionOfChar(at).x);
  const sides = [Math.min(...edges, ...ends), Math.max(...edges, ...ends)];
  return { text: text.textContent, edges, ends, sides, ...box(text, down) };
}

function bubble(use) {
  const shape = document.querySelector(use.getAttribute('href'));
  const outline = shape.querySelector('rect');
  const down = use.getBoundingClientRect().top - outline.getBBox().y;
  return { lines: all('text', shape).map(text => line(text, down)), ...box(outline, down) };
}

function dots(group) {
  const outline = group.querySelector('rect');
  const down = outline.getBoundingClientRect().top;
  const dot = circle => ({ opacity: Number(getComputedStyle(circle).opacity), ...box(circle, down) });
  return { dots: all('circle', group).map(dot), ...box(outline, down) };
}

const suggestion = slot => ({ word: line(slot.nextElementSibling), ...box(slot) });
const caret = bar => ({ opacity: Number(getComputedStyle(bar.parentNode).opacity), ...box(bar) });

function measureFrame() {
  return {
    fields: visible(parts.field).map(field => box(field)),
    lines: visible(parts.line).map(text => line(text)),
    highlights: visible(parts.highlight).map(highlight => box(highlight)),
    carets: visible(parts.caret).map(caret),
    bubbles: visible(parts.bubble).map(bubble),
    dots: visible(parts.dots).map(dots),
    suggestions: visible(parts.suggestion).map(suggestion),
  };
}

const measureLabels = () => all(parts.label).map(text => line(text));

// Each bubble's text, the width that the SVG gives it, and the width that it has in the font.
function measureWidths() {
  const pen = new OffscreenCanvas(1, 1).getContext('2d');
  pen.font = '1000px Arial, "Liberation Sans"';
  return all('defs text').map(text => [
    text.textContent,
    Number(text.getAttribute('textLength')),
    (pen.measureText(text.textContent.normalize()).width * 17) / 1000,
  ]);
}
