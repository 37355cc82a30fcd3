// A square-rigger seen from the side. She's 40 units tall, and floats at (0, 0).
pub view TallShip() {
  <g class="tall-ship">
    <path class="spars" d="M-11 -3V-31 M1 -3V-40 M12 -3V-35 M18 -5L29 -10"/>
    <path
      class="sails"
      d="M-4 -8h11q2 -5 -1 -10h-9q2 5 -1 10z M-3 -20h9q1.5 -4 -1 -8h-7q1.5 4 -1 8z M-1.5 -30h6q1 -3 -1 -6h-4q1 3 -1 6z M8.5 -8h9q2 -5 -1 -9h-7q2 4 -1 9z M9 -19h7q1.5 -4 -1 -7h-5q1.5 3 -1 7z M15 -31L28 -11L19.5 -9Q20 -21 15 -31z M-12 -8h-10l3 -13l7 -5z M-10 -26l4.5 17h-4.5z"
    />
    <path class="hull" d="M-22 -6h8v1.5h26l9 -2l-6 8.5h-34z"/>
  </g>
}
