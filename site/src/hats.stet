// The hats, for use inside an <svg>. Each is about 80 units wide, and rests on the origin.
import ./cases { Hat }

pub view HatShape(hat: Hat) {
  <g stroke="#2b2118" stroke-width="2.5" stroke-linejoin="round" stroke-linecap="round">
    match hat {
      :bowler => {
        <path fill="#3a3640" d="M-25 -2C-28 -46 28 -46 25 -2Z"/>
        <path fill="#9d2333" d="M-25 -11H25V-2H-25Z"/>
        <path fill="#3a3640" d="M-38 -6Q0 2 38 -6Q38 5 0 5Q-38 5 -38 -6Z"/>
      }
      :bonnet => {
        <path fill="#f2a9bd" d="M-30 4C-42 -36 6 -44 16 -16L10 4Z"/>
        <path fill="#fbd5df" d="M-2 4Q4 -30 26 -42Q46 -22 36 2Z"/>
        <path fill="#6fb0d6" d="M-28 2L-43 -6L-42 12ZM-28 2L-22 17L-12 6Z"/>
        <circle fill="#e9c46a" cx="-2" cy="-20" r="6"/>
      }
      :top_hat => {
        <path fill="#3a3640" d="M-20 0L-25 -56Q0 -62 25 -56L20 0Z"/>
        <path fill="#e9c46a" d="M-21 -14H21L20 -2H-20Z"/>
        <path fill="#3a3640" d="M-38 -5Q0 1 38 -5Q36 5 0 5Q-36 5 -38 -5Z"/>
      }
      :nightcap => {
        <path fill="#6fb0d6" d="M25 -4C20 -52 -34 -62 -44 -14Q-34 -30 -24 -27L-25 -4Z"/>
        <path fill="none" stroke="#fff" stroke-width="4" d="M-20 -17L17 -19M-17 -30L8 -33"/>
        <rect fill="#fff" x="-28" y="-7" width="56" height="12" rx="6"/>
        <circle fill="#fff" cx="-44" cy="-9" r="7"/>
      }
      :fez => {
        <path fill="#b8283a" d="M-24 3L-17 -36Q0 -41 17 -36L24 3Q0 8 -24 3Z"/>
        <path fill="none" d="M0 -39Q-26 -44 -29 -22"/>
        <path fill="#e9c46a" d="M-29 -24L-36 -6H-25Z"/>
      }
      :boater => {
        <path fill="#efd48a" d="M-24 0V-24Q0 -28 24 -24V0Z"/>
        <path fill="#27467d" d="M-24 -13H24V-2H-24Z"/>
        <rect fill="#efd48a" x="-43" y="-3" width="86" height="7" rx="3"/>
      }
      :party_hat => {
        <path fill="#8a63d2" d="M-22 3L0 -54L22 3Q0 9 -22 3Z"/>
        <path
          fill="none"
          stroke="#ffd95e"
          stroke-width="4"
          d="M-15 -6L9 -20M-7 -27L4 -34M3 1L14 -6"
        />
        <circle fill="#ff8e6e" cx="0" cy="-55" r="6"/>
      }
      :tricorn => {
        <path
          fill="#3a3640"
          d="M-46 -14Q-26 -14 -18 -32Q0 -48 18 -32Q26 -14 46 -14Q30 6 0 6Q-30 6 -46 -14Z"
        />
        <path stroke="#fff" d="M-9 -10L9 -2M9 -10L-9 -2"/>
        <circle fill="#fff" stroke="none" cx="0" cy="-20" r="7"/>
        <path d="M-2.5 -20v.1M2.5 -20v.1"/>
      }
      :toque => {
        <path
          fill="#fff"
          d="M-21 -6V-26C-46 -32 -34 -60 -15 -51C-8 -66 10 -66 16 -51C36 -60 46 -32 21 -26V-6Z"
        />
        <path fill="#fff" d="M-22 -9H22V4H-22ZM-8 -14V-28M8 -14V-28"/>
      }
      :crown => {
        <path fill="#f0c23f" d="M-25 0L-32 -36L-14 -20L0 -44L14 -20L32 -36L25 0Z"/>
        <rect fill="#fff" x="-28" y="-5" width="56" height="10" rx="5"/>
        <circle fill="#b8283a" cx="0" cy="-16" r="4.5"/>
      }
    }
  </g>
}
