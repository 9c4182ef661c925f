// The steps that a new garment starts with, which the sewer then adjusts.
import ../share/details { Kind }
import ../share/steps { StepMinutes, Title }
import ./step_changes { Outline }

pub fn for_kind(kind: Kind) -> List<Outline> {
  match kind {
    :dress => [
      sew("Cut out the pieces", 60),
      sew("Sew the darts and bodice", 75),
      sew("Baste the skirt to the bodice", 45),
      fit("Fit the bodice and waist", 20),
      sew("Sew and finish the seams", 90),
      sew("Put in the zip", 45),
      fit("Pin the hem", 15),
      sew("Hem and press", 45),
    ]
    :shirt => [
      sew("Cut out the pieces", 45),
      sew("Sew the yoke and fronts", 60),
      sew("Baste the sleeves and sides", 30),
      fit("Check the shoulders and sleeves", 15),
      sew("Sew the collar and cuffs", 105),
      sew("Buttonholes, buttons and hem", 75),
    ]
    :skirt => [
      sew("Cut out the pieces", 30),
      sew("Sew the darts and baste the sides", 40),
      fit("Fit the waist and pin the hem", 15),
      sew("Put in the zip and waistband", 70),
      sew("Hem and press", 30),
    ]
    :trousers => [
      sew("Cut out the pieces", 45),
      sew("Sew the pockets and fly", 90),
      sew("Baste the legs", 30),
      fit("Fit the waist and seat", 20),
      sew("Sew the seams and waistband", 90),
      fit("Pin the hems", 10),
      sew("Hem and press", 30),
    ]
    :jacket => [
      sew("Make a toile", 90),
      fit("Fit the toile", 30),
      sew("Cut out and interface", 120),
      sew("Sew the body and baste the sleeves", 180),
      fit("Check the sleeves and length", 20),
      sew("Sew the collar and lining", 210),
      sew("Buttonholes and a last press", 60),
    ]
    :other => [sew("Cut out and baste", 60), fit("Try it on", 15), sew("Sew and finish", 60)]
  }
}

fn sew(title: Title, minutes: StepMinutes) -> Outline {
  Outline { title, minutes, is_fitting: false }
}

fn fit(title: Title, minutes: StepMinutes) -> Outline {
  Outline { title, minutes, is_fitting: true }
}
