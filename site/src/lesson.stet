import icons { Icon }

import ./bench
import ./experiments { Experiment, prompt, starting_scene }

live current = bench.scene.experiment

fn open(experiment: Experiment) { bench.open(starting_scene(experiment)) }

pub view LessonPicker() {
  live next = Experiment.all[(Int(@current) + 1) % Experiment.all.size]

  <div class="picker">
    <select aria-label="Experiment" value={@current} on.change={open(value)}>
      for index, experiment in Experiment.all key index {
        <option value={experiment.name}>"{index + 1}. {experiment.title}"</option>
      }
    </select>
    <button
      class="icon"
      aria-label="Start this one over"
      data-tip="Start this one over"
      on.click={open(@current)}
    >
      <Icon name={icons.rotate_ccw}/>
    </button>
    <button class="primary" on.click={open(@next)}>"Next" <Icon name={icons.arrow_right}/></button>
  </div>
}

pub view Lesson() {
  <p class="lesson"><b>"{@current.title}. "</b> {prompt(@current)}</p>
}
