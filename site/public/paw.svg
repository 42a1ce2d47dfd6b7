<svg xmlns="http://www.w3.org/2000/svg" viewBox="-16 -16 32 32"><rect x="-16" y="-16" width="32" height="32" rx="5" fill="#e3b341"/><g fill="#35200f"><path d="M0 -2Q4 -2 8 6Q8 12 0 9Q-8 12 -8 6Q-4 -2 0 -2"/><circle cx="-10" cy="-2" r="3"/><circle cx="-4" cy="-8" r="3.3"/><circle cx="4" cy="-8" r="3.3"/><circle cx="10" cy="-2" r="3"/></g></svg>
