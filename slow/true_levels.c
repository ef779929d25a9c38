// A brute-force model of a stack's colour, for accuracy.py. It shares only the CIE's data with the
// program. It uses Rouard's method, at evenly spaced wavelengths.
//
// Reads the CIE's 81 rows, then "samples above below angle count", then each layer's index and
// thickness. Prints the reflected and then the transmitted red, green and blue, from 0 to 255.
#include <complex.h>
#include <math.h>
#include <stdio.h>
#include <stdlib.h>

static double next(void) {
  double value;
  if (scanf("%lf", &value) != 1) exit(1);
  return value;
}

static double norm(double complex z) { return creal(z) * creal(z) + cimag(z) * cimag(z); }

static double level(double linear) {
  linear = fmin(fmax(linear, 0), 1);
  return 255 * (linear <= 0.0031308 ? 12.92 * linear : 1.055 * pow(linear, 1 / 2.4) - 0.055);
}

int main(void) {
  double cie[81][5], index[102], thickness[102] = {0};
  for (int row = 0; row < 81; row++)
    for (int column = 0; column < 5; column++) cie[row][column] = next();

  int samples = next();
  double above = next(), below = next(), sine = above * sin(next() * M_PI / 180);
  int count = next();
  index[0] = above, index[count + 1] = below;
  for (int i = 1; i <= count; i++) index[i] = next(), thickness[i] = next();

  double complex normal[102], admittance[2][102], face[2][101];
  for (int i = 0; i <= count + 1; i++) {
    normal[i] = csqrt(index[i] * index[i] - sine * sine);
    admittance[0][i] = normal[i], admittance[1][i] = normal[i] / (index[i] * index[i]);
    for (int p = 0; p < 2 && i > 0; p++)
      face[p][i - 1] =
        (admittance[p][i - 1] - admittance[p][i]) / (admittance[p][i - 1] + admittance[p][i]);
  }

  double xyz[2][3] = {0}, white = 0;
  for (int step = 0; step < 400 * samples; step++) {
    double offset = (step + 0.5) / samples, fractions[2] = {0}, through[2] = {1, 1};
    double complex r[2] = {0};
    for (int i = count; i >= 0; i--) {
      double complex round_trip = cexp(I * normal[i] * (4 * M_PI * thickness[i] / (380 + offset)));
      double fading = sqrt(norm(round_trip));
      for (int p = 0; p < 2; p++) {
        double complex echoes = 1 + face[p][i] * r[p];
        through[p] *= norm(1 + face[p][i]) / norm(echoes) * fading;
        r[p] = (face[p][i] + r[p]) * conj(echoes) / norm(echoes) * round_trip;
      }
    }

    for (int p = 0; p < 2; p++) {
      fractions[0] += norm(r[p]) / 2;
      fractions[1] += through[p] * creal(admittance[p][count + 1]) / creal(admittance[p][0]) / 2;
    }

    int row = offset / 5;
    double share = offset / 5 - row, here[5];
    for (int c = 1; c < 5; c++) here[c] = cie[row][c] * (1 - share) + cie[row + 1][c] * share;
    white += here[2] * here[4];
    for (int light = 0; light < 2; light++)
      for (int c = 0; c < 3; c++) xyz[light][c] += here[c + 1] * here[4] * fractions[light];
  }

  for (int light = 0; light < 2; light++) {
    double x = xyz[light][0] / white, y = xyz[light][1] / white, z = xyz[light][2] / white;
    printf("%.4f %.4f %.4f\n", level(3.2406255 * x - 1.5372080 * y - 0.4986286 * z),
           level(-0.9689307 * x + 1.8757561 * y + 0.0415175 * z),
           level(0.0557101 * x - 0.2040211 * y + 1.0569959 * z));
  }
}
