// What player.py runs in the page.

// A piano's tab goes by its title alone.
function labelOf(button) {
  return button.ariaLabel ?? (button.querySelector(".title") ?? button).textContent.trim();
}

async function drawn() {
  for (let frame = 0; frame < 2; frame++) await new Promise(requestAnimationFrame);
}

// Waits for a button to be drawn, and returns it.
async function buttonCalled(label) {
  for (let tries = 0; tries < 600; tries++) {
    const button = [...document.querySelectorAll("button:enabled")]
      .find(button => labelOf(button) === label);
    if (button) return button;
    await drawn();
  }
  throw new Error(`there's no button called ${label}`);
}

async function press(label) {
  (await buttonCalled(label)).click();
  await drawn();
}

async function middleOf(label) {
  const { x, y, width, height } = (await buttonCalled(label)).getBoundingClientRect();
  return { x: x + width / 2, y: y + height / 2 };
}

function texts(selector) {
  return [...document.querySelectorAll(selector)].map(match => match.textContent.trim());
}
