// Names that several modules' tests use.
import ./names { Name, Names }

pub fn benefit_names() -> Names {
  Names {
    old_name: Name { full: "Child Benefit", abbreviation: "CB" },
    new_name: Name { full: "Early Years Support", abbreviation: "EYS" },
    protected_names: ["Child Benefit Act", "Scottish Child Benefit", "Schedule A"],
  }
}

pub fn plain_names(old_name: Str, new_name: Str) -> Names {
  Names { old_name: Name { full: old_name }, new_name: Name { full: new_name } }
}
