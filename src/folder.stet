// The folder that holds a programme, and everything that's saved about it.
import io
import ./programme { Programme }
import ./programme_file

pub data Problem { message: Text }

// Makes the folder if it's missing. It never replaces a programme.
pub fn add_sample(folder: Path) {
  {
    io.make_folders(folder)
    io.save_new("{folder}/programme.json", programme_file.sample)
  } catch e {
    fail Problem { message: "can't write the sample: {e}" }
  }
}

pub fn read_programme(folder: Path) -> Programme {
  contents = io.read("{folder}/programme.json") catch e {
    hint = if e.reason is :missing { " (--sample writes one to start from)" } else { "" }
    fail Problem { message: "{e}{hint}" }
  }

  programme_file.read(contents) catch mistake {
    fail Problem { message: "programme.json: {mistake.message}" }
  }
}
