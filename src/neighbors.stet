// Chooses the healthy files that a suspect's ending is compared with.
import ./catalog { File, FileId }
import ./endings { Ending, Outcome }
import ./samples { Sample }
import ./suspects { Suspect }

type Circle =
  | folder(number: Int, kind: Text)
  | kind(Text)
  // If a kind nearly always has one size, and that's a suspicious one, it has no other teachers.
  | usual_size(kind: Text)

pub type Neighbors {
  endings: Map<Circle, Ending?>,  // none for a circle that was studied, and shares no ending
  usual_sizes: Map<Text, Size>,
}

fn circles_around(file: File) -> [Circle; 3] {
  [:folder(file.folder, file.kind), :kind(file.kind), :usual_size(file.kind)]
}

// Whether all of the file's neighbors have been studied, so that it can be tested against them.
pub spec fn Neighbors.can_check(self, file: File) -> Bool {
  every circle in circles_around(file) { @endings.has(circle) }
}

// Learns the endings that it takes to test these suspects.
pub fn Neighbors.new(files: [File], suspects: [Suspect]) -> Neighbors {
  claim every suspect in suspects { result.can_check(files[suspect.file]) }

  usual = suspects.filter(suspect => suspect.has_usual_size)
  usual_sizes = Map.of(usual, suspect => (copy files[suspect.file].kind, files[suspect.file].size))
  var neighbors = Neighbors { endings: Map(), usual_sizes }
  neighbors.study(files, suspects, around: suspects.map(suspect => suspect.file))
  neighbors
}

// Learns whatever endings it still takes to test the files in `around`.
pub fn Neighbors.study(edit self, files: [File], suspects: [Suspect], around: [FileId]) {
  claim every id in around { 0 <= id < files.size and @can_check(files[id]) }
  claim every circle, _ in old @endings { @endings.has(circle) }

  var teachers = Map<Circle, List<Sample>>()
  for at, id in around {
    invariant every done in around[..at] { 0 <= done < files.size and @can_check(files[done]) }

    for circle in circles_around(files[id]) {
      if @endings.has(circle) { continue }
      @endings[circle] = none
      teachers[circle] = []
    }
  }

  if teachers.is_empty() { return }

  by_file = Map.of(suspects, suspect => (suspect.file, suspect))
  for id, file in files {
    sample = file.sample else continue
    [folder, kind, usual_size] = circles_around(file)
    circles: List<Circle> = match by_file.get(id) {
      none => [folder, kind]
      some(suspect) => if suspect.has_usual_size { [usual_size] } else { [] }
    }

    for circle in circles {
      if edit teachers.get(circle) is some(samples) { samples.push(sample) }
    }
  }

  for circle, samples in teachers { @endings[circle] = endings.learn(samples) }
}

// Tests the file against the nearest of its neighbors that share an ending.
pub fn Neighbors.check(self, file: File) -> Outcome {
  proved require @can_check(file)

  // A file is only said to have an ending, or to lack one, if its own bytes were read.
  claim if result is :has_ending | :lacks_ending(_) { file.size > 0 and file.sample is not none }
  claim if result is :is_empty(_) { file.size == 0 }

  for circle in circles_around(file) {
    ending = @endings[circle] else continue
    if file.size == 0 { return ending.check_empty_file() }
    outcome = ending.check(file.sample else return :unclear)

    // A file that's as long as all of its teachers hasn't been cut shorter than they are.
    is_as_long = circle is :usual_size(_) and @usual_sizes.get(file.kind) == file.size
    return if is_as_long and outcome is :lacks_ending(_) { :unclear } else { outcome }
  }

  :unclear
}
