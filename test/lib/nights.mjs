// Nights as the page keeps them, so that a script needn't play a whole evening in real time.
const ticksPerMinute = 8

// A visit is the minute after nine o'clock at which it begins, and how many ticks it lasts.
export const feed = minute => [minute, 20]
export const tap = minute => [minute, 2]

export const goodEvening = [feed(13), tap(23), feed(43), tap(53), tap(60)]

export function keptNight(level, visits, untilMinute) {
  const steps = []
  let tick = 0
  for (const [minute, length] of visits) {
    steps.push({ ticks: minute * ticksPerMinute - tick }, "open", { ticks: length }, "shut")
    tick = minute * ticksPerMinute + length
  }
  steps.push({ ticks: untilMinute * ticksPerMinute - tick })
  return JSON.stringify({ level, steps, has_gone_back: false, has_midnight_card: false })
}
