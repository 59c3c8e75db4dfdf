// browser.py puts this in the SVG. It seeks to each of TIMES, and reports what the browser has
// drawn there, in the phone's pixels.
const root = document.documentElement;
root.setAttribute('width', 390);
root.setAttribute('height', 844);

const all = (selector, within = document) => [...within.querySelectorAll(selector)];
const visible = selector => all(selector).filter(each => getComputedStyle(each).visibility == 'visible');

function box(element, down = 0) {
  const { x, y, width, height } = element.getBBox();
  return { left: x, right: x + width, top: y + down, bottom: y + height + down };
}

// `edges` has where each UTF-16 unit starts, and then where the last ends, and `ends` where each
// does. `sides` has the line's two outer edges, which needn't be among `edges` if it has words of
// both directions.
function line(text, down = 0) {
  const size = text.getNumberOfChars();
  const edges = Array.from({ length: size }, (_, at) => text.getStartPositionOfChar(at).x);
  if (size > 0) edges.push(text.getEndPositionOfChar(size - 1).x);
  const ends = Array.from({ length: size }, (_, at) => text.getEndPositionOfChar(at).x);
  const sides = [Math.min(...edges, ...ends), Math.max(...edges, ...ends)];
  return { text: text.textContent, edges, ends, sides, ...box(text, down) };
}

function bubble(use) {
  const shape = document.querySelector(use.getAttribute('href'));
  const outline = shape.querySelector('rect');
  const down = use.getBoundingClientRect().top - outline.getBBox().y;
  return { lines: all('text', shape).map(text => line(text, down)), ...box(outline, down) };
}

function dots(group) {
  const outline = group.querySelector('rect');
  const down = outline.getBoundingClientRect().top;
  const dot = circle => ({ opacity: Number(getComputedStyle(circle).opacity), ...box(circle, down) });
  return { dots: all('circle', group).map(dot), ...box(outline, down) };
}

const suggestion = slot => ({ word: line(slot.nextElementSibling), ...box(slot) });
const caret = bar => ({ opacity: Number(getComputedStyle(bar.parentNode).opacity), ...box(bar) });

const animations = document.getAnimations();
for (const animation of animations) animation.pause();
const frames = TIMES.map(time => {
  for (const animation of animations) animation.currentTime = time;
  return {
    fields: visible('.phone > g > rect[stroke]').map(field => box(field)),
    lines: visible('.phone > g > text[textLength]:not([text-anchor="middle"])').map(text => line(text)),
    highlights: visible('rect[opacity=".55"]').map(highlight => box(highlight)),
    carets: visible('rect[width="2"]').map(caret),
    bubbles: visible('use').map(bubble),
    dots: visible('.dots').map(dots),
    suggestions: visible('.phone > g > rect[width="162"]').map(suggestion),
  };
});
const labels = all('.phone > text').map(text => line(text));
root.textContent = JSON.stringify({ frames, labels });
